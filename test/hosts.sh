#!/bin/sh
# Calls the library from C as a game would, and checks what hostile codes and chats cost.
set -eu

hosts/c/build.sh tmp/hosts tests costs
tmp/hosts/tests
tmp/hosts/costs
