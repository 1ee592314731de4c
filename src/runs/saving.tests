// Crashes, full disks and other runs.
import server/scenarios {
  check_all_or_nothing, check_concurrent, read_file, run_command, write_file,
}
import ../main { with_notes }

test "whatever fails, the notes are the old ones or the new ones" with scenarios {
  with_notes(() => {
    write_file("notes", `See {{rAma}} at 1.1.1.`)
    check_all_or_nothing("--tables tables --to deva notes")
  })
}

test "a disk that fills up leaves the notes as they were, and says so" with scenarios {
  old_notes = `See {{rAma}} at 1.1.1. `.repeat(200)
  new_notes = `See {{deva: राम}} at 1.1.1. `.repeat(200)
  room = each(0, 1, old_notes.size, new_notes.size - 1)
  with_notes(() => {
    write_file("notes", old_notes)
    scenarios.main_host().edit_disk((edit disk) => disk.free_bytes = room)
    result = run_command("--tables tables --to deva notes")
    expect result.exit_code == 2 and result.stdout == ""
    expect result.stderr == "sanskrit: notes: the disk is full\n"
    expect read_file("notes") == old_notes

    scenarios.main_host().edit_disk((edit disk) => disk.free_bytes = 1_000_000)
    expect run_command("--tables tables --to deva notes").exit_code == 0
    expect read_file("notes") == new_notes
  })
}

table Concurrent | arguments: Str {
  to_deva        | "--tables tables --to deva notes"
  to_iast        | "--tables tables --to iast --from hk notes"
  no_labels      | "--tables tables --to deva --no-labels notes"
  dry_run        | "--tables tables --to iast -n notes"
  questions      | "--tables tables --to iast --questions notes"
}

test "two runs at once act as if one ran after the other" (first: Concurrent, second: Concurrent)
    with scenarios {
  with_notes(() => check_concurrent(first.arguments, second.arguments))
}
