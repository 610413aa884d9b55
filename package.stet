stet 55 sha384:26ddffcae810c9e652173bd82c143449b901fbec22662ef3d37be99e9c436ea6b13803723d2f2c6d0cbd96cded67af8a

// All that this program may access.
limits src/main.stet
  may run $1 *, /proc/self/exe *
  may read /proc
  may edit $--record, $--summary
  only src/main, src/fresh_start may use exec.any_program
  only src/linux may use ProcessControl, Exec.signal_adopted
  only src/linux, src/fresh_start may use Exec.signal
  only src/halt may use src/kernel.Kernel.signal, src/kernel.Kernel.signal_group
  only src/halt may use src/kernel.Kernel.signal_orphans
  only src/family may use src/kernel.Kernel.collect_command
