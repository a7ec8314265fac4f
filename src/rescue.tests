// This needs a scene for its slow disk, and a scene can't share a file with main.tests' fakes. The
// other tests of the rescue are there, and in test/.
import server/scenarios { read_file, set_disk_fault, start_command }
import ./main
import ./samples { first_plan_with_wall }

test "after Ctrl-C, the program waits for a rescue that takes eight seconds" with scenarios {
  scenarios.run(main.main, autostart: false, () => {
    window = start_command("", has_terminal: true)
    set_disk_fault(:slow(2.7s))  // A rescue to a new folder waits for the disk three times.
    window.type_text(" \x03")
    expect window.wait_for_exit(8s) is none
    expect window.wait_for_exit(1s) == 130
    expect read_file("knot/knot-unsaved.txt") == first_plan_with_wall
  })
}
