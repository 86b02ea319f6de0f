BP1Phn2KF2h1NaaaaldJBdrqvhb3xcjqtfirl1gcftcg3lcezd1Tkvn1kch2jcocb1kcb2ji1Hm3occcplfjaXuhPad3X4M4N6Bb6dbEjFyg
