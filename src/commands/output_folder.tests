// What `build` does when the output folder has old files in it, or can't be written.
import server/scenarios { CommandResult, write_file }
import ../helpers { choir_with }
import ../main { build, feed_lines, with_tool, written }

test "the feed of someone who has left the plan is reported, and not removed" with scenarios {
  with_tool(() => {
    write_file("plan", choir_with("person bo: Bo\n in singers"))
    expect build("plan") == CommandResult {}
    write_file("plan", choir_with(""))
    expect build("plan") == CommandResult {
      exit_code: 1,
      stderr: "calfeeds: site/people/bo.html is for nobody in the plan\n"
        + "calfeeds: site/people/bo.ics is for nobody in the plan\n",
    }

    expect written("people/bo.ics").contains("Bo")
  })
}

test "a leftover is a feed or a grid that's for nobody of its folder's kind" with scenarios {
  with_tool(() => {
    write_file("plan", choir_with(""))
    expect build("plan") == CommandResult {}
    for name in ["singers.ics", "notes.txt", "README"] { write_file("site/people/{name}", "") }
    expect build("plan") == CommandResult {
      exit_code: 1,
      stderr: "calfeeds: site/people/singers.ics is for nobody in the plan\n",
    }
  })
}

test "a folder that can't be written exits with 3" with scenarios {
  with_tool(() => {
    write_file("site", "a file is in the way")
    failed = build("school")
    expect failed.exit_code == 3 and failed.stdout.is_empty() and failed.stderr.contains("site")
  })
}

test "when the disk fails, each file is whole, and exit code 0 means that all are new"
    with scenarios {
  with_tool(() => {
    names = ["audiences/singers.ics", "audiences/singers.html"]
    write_file("plan", choir_with(""))
    expect build("plan", to: "2027-01-14") == CommandResult {}
    new_files = names.map(feed_lines)
    expect build("plan", to: "2027-01-07") == CommandResult {}
    old_files = names.map(feed_lines)

    simulate(() => {
      exit_code = build("plan", to: "2027-01-14").exit_code
      for at, name in names {
        lines = feed_lines(name)
        expect lines == new_files[at] or (exit_code != 0 and lines == old_files[at])
      }
    })
  })
}
