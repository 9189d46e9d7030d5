stet 55 sha384:26ddffcae810c9e652173bd82c143449b901fbec22662ef3d37be99e9c436ea6b13803723d2f2c6d0cbd96cded67af8a

// All that this program may access. If its code needs more, stet check says what to add.
limits src/main.stet
  may edit $1
  may run $--solver *
  may read /proc/*/stat, /proc/*/task, /proc/*/task/*/children
  only src/solver may use programs except ProcessControl.signal
  only src/processes may use ProcessControl.signal
  only src/solver may use src/processes.stet
  only src/solver may use exec.any_program
