// These tests run the real main on a simulated machine.
import server/scenarios {
  CommandResult, check_all_or_nothing, read_file, run_command, start_command, write_file,
}

const sections = "section,pages,columns,depth\nNews,A1-A2,3,6\n"
const ads = "id,advertiser,category,width,depth,page,column,top\n1,Ace Ford,cars,2,2,A1,2,4\n"
const stories = "slug,length,priority\nflood,8,1\n"
const two_pages: Str = embed "../test/two_pages.out"
const all_files = "sections.csv ads.csv stories.csv"

fn with_tool(scene: fn()) {
  scenarios.run(
    main,
    autostart: false,
    files: [("sections.csv", sections), ("ads.csv", ads), ("stories.csv", stories)],
    scene,
  )
}

test "draws each page" with scenarios {
  with_tool(() => {
    result = run_command(all_files)
    expect result.exit_code == 0
    expect result.stdout.lines().filter(line => line.starts_with("Page "))
      == ["Page A1 · News · 3 columns × 6 in", "Page A2 · News · 3 columns × 6 in"]
    expect result.stdout.contains("░ Ace Ford ░") and result.stdout.contains("  flood  ")
  })
}

test "an ad that's left out ends the tool with 1, after it draws the rest" with scenarios {
  with_tool(() => {
    write_file("ads.csv", ads + "2,Bo Motors,cars,1,1,A1,1,0\n")
    result = run_command(all_files)
    expect result.exit_code == 1 and result.stderr == ""
    expect result.stdout.contains("  col 2-3  0-4 in  flood  8 in, priority 1\n")
    expect result.stdout.contains("  col 2-3  4-6 in  ad 1   Ace Ford, 2×2, cars, fixed\n")
    expect result.stdout.ends_with("It can't be kept apart from ad 1 (Ace Ford) on A1.\n")
  })
}

test "so does a story that's left out" with scenarios {
  with_tool(() => {
    write_file("stories.csv", stories + "tax roll,100,2\n")
    result = run_command(all_files)
    expect result.exit_code == 1 and result.stderr == ""
    expect result.stdout.contains("Stories that don't fit\n- tax roll, 100 in")
  })
}

test "a file that's missing or wrong ends the tool with 2" with scenarios {
  with_tool(() => {
    expect run_command("sections.csv x stories.csv")
      == CommandResult { exit_code: 2, stderr: "dummy: x: no such file or folder\n" }
    write_file("bad.csv", "section,pages,columns,depth\nNews,A1,6,\n")
    expect run_command("bad.csv ads.csv stories.csv")
      == CommandResult { exit_code: 2, stderr: "dummy: bad.csv, line 2: depth is blank\n" }
  })
}

test "a reader that goes away ends the tool with 141" with scenarios {
  with_tool(() => {
    process = start_command(all_files)
    process.close_output()
    expect process.wait_for_exit(1m) == 141
  })
}

test "each part of a story names the other's page" with scenarios {
  with_tool(() => {
    write_file("sections.csv", "section,pages,columns,depth\nNews,A1,3,6\nSports,B1,3,6\n")
    write_file("stories.csv", "slug,length,priority,page\nflood,19,1,A1\n")
    expect run_command(all_files) == CommandResult { stdout: two_pages }
  })
}

test "saving prints the same dummy, and writes a plan even if things are left out" with scenarios {
  with_tool(() => {
    write_file("stories.csv", stories + "tax roll,100,2\n")
    expect run_command("--save plan {all_files}") == run_command(all_files)
    expect read_file("plan") is some(saved)
      and saved_plan.decode(saved) is some(plan)
      and plan.stories.map(story => story.slug) == ["flood"]
  })
}

test "a plan that can't be saved ends the tool with 3, after it draws the dummy" with scenarios {
  with_tool(() => {
    stdout = run_command(all_files).stdout
    expect run_command("--save nowhere/plan {all_files}") == CommandResult {
      exit_code: 3,
      stdout,
      stderr: "dummy: the plan wasn't saved: nowhere/plan: no such file or folder\n",
    }

    expect run_command("--save ads.csv {all_files}") == CommandResult {
      exit_code: 3,
      stdout,
      stderr: "dummy: the plan wasn't saved: ads.csv is one of the input files\n",
    }

    expect read_file("ads.csv") == ads
  })
}

test "a save that fails at any point leaves the earlier plan whole" with scenarios {
  with_tool(() => {
    expect run_command("--save plan {all_files}").exit_code == 0
    write_file("stories.csv", stories + "brief,2,2\n")
    check_all_or_nothing("--save plan {all_files}")
  })
}
