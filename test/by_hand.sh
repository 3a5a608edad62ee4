#!/bin/sh
# A scene that's tried by hand has to start with the manager that `play` adds in src/main.tests.
cd "$(dirname "$0")/.." || exit
said=$(stet eval src/main.stet 'signed_in("admin").send(Server.people.list()).map(it => it.role)')
echo "$said"
case $said in *"=> [manager]"*) ;; *) exit 1 ;; esac
