// Saves that meet a crash, a failing disk or a colleague's save.
import server/scenarios { check_all_or_nothing, check_concurrent }
import ./harness { labels_path, output, with_shelf }

test "whatever fails, the first save is whole or leaves no labels" with scenarios {
  with_shelf(["Huế/a", "Hue/b"], () => check_all_or_nothing("s join Huế Hue", reads: [
    "s find Huế",
  ]))
}

test "whatever fails, the labels are the old ones or the new ones" with scenarios {
  with_shelf(["Huế/a", "Hue/b", "Huệ/c"], () => {
    _ = output("label tỉnh Huế")
    check_all_or_nothing("s join Huế Hue Huệ", reads: ["s find Huế"])
  })
}

// A save's draft is private for an instant, and a colleague who finds it then is denied. This disk
// doesn't enforce other users' modes, so the test denies the file itself for that instant.
test "a save outlasts the moment in which a colleague's save shuts it out" with scenarios {
  with_shelf(["Huế/a"], () => {
    if each(false, true) { _ = output("label năm 2023") }
    scenarios.main_host().edit_disk(disk => disk.denied = ["{labels_path}"])
    saver = scenarios.start_command("s label tỉnh Huế")
    scenarios.wait(each(20ms, 200ms))
    scenarios.main_host().edit_disk(disk => disk.denied = [])
    expect saver.wait_for_exit(5s) == 0
    expect output("survey").contains("  Huế  1  staff label\n")
  })
}

table Concurrent | arguments: Str {
  label          | "s label tỉnh Huế"
  ignore         | "s ignore Hue"
  join           | "s join Huế Hue"
  split          | "s split Hue"
  within         | "s within Huế Hue"
  other_way      | "s within Hue Huế"
  detach         | "s detach Hue"
  find           | "s find Huế"
}

test "two commands at once act as if one ran after the other" (
  first: Concurrent,
  second: Concurrent,
) with scenarios {
  set_time_limit(120s)
  with_shelf(["Huế/a", "Hue/b"], () => check_concurrent(first.arguments, second.arguments))
}
