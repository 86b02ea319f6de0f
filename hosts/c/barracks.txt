#########################################
#b__l#b__l#b__l#>>v___v<<#l__b#l__b#l__b#
#b___#b___#b___#^_v_G_v_^#___b#___b#___b#
#c__t#c__t#c__t#^<<___>>^#t__c#t__c#t__c#
##+####+####+#####_____#####+####+####+##
#___________________s___________________#
###################+++###################
wire 20,2 20,5
wire 20,5 14,1
wire 20,5 26,1
