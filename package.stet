stet 55 sha384:26ddffcae810c9e652173bd82c143449b901fbec22662ef3d37be99e9c436ea6b13803723d2f2c6d0cbd96cded67af8a

// All that this program may access. If its code needs more, stet check says what to add.
limits src/main.stet
  may read /proc, /dev/stdin, args
  may edit $--history, $--out, $RIGHTSIZE_HISTORY, $XDG_STATE_HOME/rightsize, $HOME/.local/state/rightsize
  may run anything
  only src/input, src/job, src/launch, src/witness may use programs, exec.any_program
