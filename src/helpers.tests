// Made-up processes, for the tests of every module.

// Returns a process's line in /proc/PID/stat. Its times are in hundredths of a second.
pub fn stat_line(
  pid: Int,
  name: Str,
  parent: Int = 1,
  ticks: Int = 0,
  pages: Int = 256,
  state: Str = "S",
  threads: Int = 1,
) -> List<u8> {
  concat([
    "{pid} ({name}) {state} {parent} 7 7 0 -1 4194304 100 0 0 0 {ticks} 0 0 0 20 0 {threads} 0 ",
    "0 3133440 {pages} 18446744073709551615 0 0 0 0 0 0 0 0 0 0 0 0 17 0 0 0 0 0 0\n",
  ])
}
