// These tests run the real main on a simulated machine.
import server/scenarios {
  CommandResult, check_all_or_nothing, read_file, run_command, start_command, write_file,
}
import ./dummy { Part }
import ./samples { ads_file, stories_file }
import ./saved_plan { SavedAd }

const sections = "section,pages,columns,depth\nNews,A1-A2,3,6\n"
const ads = "id,advertiser,category,width,depth,page,column,top\n1,Ace Ford,cars,2,2,A1,2,4\n"
const stories = "slug,length,priority\nflood,8,1\n"
const two_pages: Str = embed "../test/two_pages.out"
const all_files = "sections.csv ads.csv stories.csv"

fn with_tool(scene: fn()) {
  scenarios.run(
    main,
    autostart: false,
    files: [("sections.csv", sections), ("ads.csv", ads), ("stories.csv", stories)],
    scene,
  )
}

test "draws each page" with scenarios {
  with_tool(() => {
    result = run_command(all_files)
    expect result.exit_code == 0
    expect result.stdout.lines().filter(line => line.starts_with("Page "))
      == ["Page A1 · News · 3 columns × 6 in", "Page A2 · News · 3 columns × 6 in"]
    expect result.stdout.contains("░ Ace Ford ░") and result.stdout.contains("  flood  ")
  })
}

test "an ad that's left out ends the tool with 1, after it draws the rest" with scenarios {
  with_tool(() => {
    write_file("ads.csv", ads + "2,Bo Motors,cars,1,1,A1,1,0\n")
    result = run_command(all_files)
    expect result.exit_code == 1 and result.stderr == ""
    expect result.stdout.contains("  col 2-3  0-4 in  flood  8 in, priority 1\n")
    expect result.stdout.contains("  col 2-3  4-6 in  ad 1   Ace Ford, 2×2, cars, fixed\n")
    expect result.stdout.ends_with("It can't be kept apart from ad 1 (Ace Ford) on A1.\n")
  })
}

test "a story that's left out ends the tool with 1" with scenarios {
  with_tool(() => {
    write_file("stories.csv", stories + "tax roll,100,2\n")
    result = run_command(all_files)
    expect result.exit_code == 1 and result.stderr == ""
    expect result.stdout.contains("Stories that don't fit\n- tax roll, 100 in")
  })
}

test "a file that's missing or wrong ends the tool with 2" with scenarios {
  with_tool(() => {
    expect run_command("sections.csv x stories.csv")
      == CommandResult { exit_code: 2, stderr: "dummy: x: no such file or folder\n" }
    write_file("bad.csv", "section,pages,columns,depth\nNews,A1,6,\n")
    expect run_command("bad.csv ads.csv stories.csv")
      == CommandResult { exit_code: 2, stderr: "dummy: bad.csv, line 2: depth is blank\n" }
  })
}

test "a reader that goes away ends the tool with 141" with scenarios {
  with_tool(() => {
    process = start_command(all_files)
    process.close_output()
    expect process.wait_for_exit(1m) == 141
  })
}

test "each part of a story names the other's page" with scenarios {
  with_tool(() => {
    write_file("sections.csv", "section,pages,columns,depth\nNews,A1,3,6\nSports,B1,3,6\n")
    write_file("stories.csv", "slug,length,priority,page\nflood,19,1,A1\n")
    expect run_command(all_files) == CommandResult { stdout: two_pages }
  })
}

test "saving prints the same dummy, and writes a plan even if things are left out" with scenarios {
  with_tool(() => {
    write_file("stories.csv", stories + "tax roll,100,2\n")
    expect run_command("--save plan {all_files}") == run_command(all_files)
    expect read_file("plan") is some(saved)
      and saved_plan.decode(saved) is some(plan)
      and plan.stories.map(story => story.slug) == ["flood"]
  })
}

test "a plan that can't be saved ends the tool with 3, after it draws the dummy" with scenarios {
  with_tool(() => {
    stdout = run_command(all_files).stdout
    expect run_command("--save nowhere/plan {all_files}") == CommandResult {
      exit_code: 3,
      stdout,
      stderr: "dummy: the plan wasn't saved: nowhere/plan: no such file or folder\n",
    }

    expect run_command("--save ads.csv {all_files}") == CommandResult {
      exit_code: 3,
      stdout,
      stderr: "dummy: the plan wasn't saved: ads.csv is one of the input files\n",
    }

    expect read_file("ads.csv") == ads
  })
}

test "a save that fails at any point leaves the earlier plan whole" with scenarios {
  with_tool(() => {
    expect run_command("--save plan {all_files}").exit_code == 0
    write_file("stories.csv", stories + "brief,2,2\n")
    check_all_or_nothing("--save plan {all_files}")
  })
}

const ace = "1,Ace Ford,cars,1,4,,,,"
const flood = "flood,16,1,,A1,"
const brief = "brief,3,2,,,"

fn run_with(options: Str, ad_rows: [Str], story_rows: [Str] = []) -> CommandResult {
  write_file("ads.csv", ads_file(ad_rows))
  write_file("stories.csv", stories_file(story_rows))
  run_command("{options} {all_files}")
}

// Saves a plan that has flood on A1 and A3, brief and ad 1 on A2, and nothing on A4.
fn with_plan(scene: fn()) {
  with_tool(() => {
    write_file("sections.csv", "section,pages,columns,depth\nNews,A1-A4,1,10\n")
    expect run_with("--save plan", [ace], [flood, brief]).exit_code == 0
    scene()
  })
}

fn is_picture(line: Str) -> Bool {
  line.starts_with("   ") or ["│", "┌", "├", "└"].any(edge => line.contains(edge))
}

// The output, without its pictures or blank lines.
fn words_of(result: CommandResult) -> Text {
  result.stdout.lines().filter(line => not line.is_empty() and not is_picture(line)).join("\n")
}

test "each ad that can't run as it was booked is reported with its own reason" with scenarios {
  with_tool(() => {
    write_file(
      "sections.csv",
      """
        section,pages,columns,depth,flag,open
        News,A1,2,6,1,
        Opinion,A2,2,6,,yes
        """,
    )
    write_file(
      "ads.csv",
      """
        id,advertiser,category,width,depth,section,page,column,top
        1,Harbor Bank,banks,2,2,,A1,1,4
        2,Pine Florist,,1,1,,A1,2,3.5
        3,Rialto Cinema,,1,1,,A1,1,0.5
        4,County Fair,,3,1,,,,
        5,Fleet Feet,,1,1,Sports,,,
        6,Hart Hardware,,1,1,Opinion,,,
        """,
    )
    write_file("stories.csv", "slug,length,priority\nflood,6,1\n")
    result = run_command(all_files)
    expect result.exit_code == 1
    expect words_of(result) == """
      Page A1 · News · 2 columns × 6 in
        col 1-2  1-4 in  flood  6 in, priority 1
        col 1-2  4-6 in  ad 1   Harbor Bank, 2×2, banks, fixed
      Page A2 · Opinion · 2 columns × 6 in
      Report
      Ads placed: 1 of 6
      Stories placed: 1 of 1
      Ads that don't fit
      - ad 2 (Pine Florist), 1×1, fixed on page A1 at column 2, 3.5 in down
        It would overlap ad 1 (Harbor Bank) on A1.
      - ad 3 (Rialto Cinema), 1×1, fixed on page A1 at column 1, 0.5 in down
        It would run off the page, or into the flag.
      - ad 4 (County Fair), 3×1, booked for any page
        It's wider or deeper than any page that it may run on.
      - ad 5 (Fleet Feet), 1×1, booked for section Sports
        The edition has no section Sports.
      - ad 6 (Hart Hardware), 1×1, booked for section Opinion
        All of those pages are open, so they only take ads that name them.
      """
  })
}

test "a long story's middle part names the pages on both sides, in a tabloid" with scenarios {
  with_tool(() => {
    write_file("sections.csv", "section,pages,columns,depth\nNews,1-3,2,13\n")
    write_file("ads.csv", "id,advertiser,category,width,depth\n")
    write_file("stories.csv", "slug,length,priority\nepic,70,1\n")
    result = run_command(all_files)
    expect result.exit_code == 0
    expect words_of(result) == """
      Page 1 · News · 2 columns × 13 in
        col 1-2  0-13 in  epic  25.75 in of 70, priority 1, see 2
      Page 2 · News · 2 columns × 13 in
        col 1-2  0-13 in  epic  25.5 in of 70, priority 1, from 1, see 3
      Page 3 · News · 2 columns × 13 in
        col 1-2  0-9.5 in  epic  18.75 in of 70, priority 1, from 2
      Report
      Ads placed: 0 of 0
      Stories placed: 1 of 1
      """
  })
}

test "an ad that only fits beside a competitor is reported as a conflict" with scenarios {
  with_tool(() => {
    write_file("sections.csv", "section,pages,columns,depth\nNews,A1-A2,1,4\n")
    write_file(
      "ads.csv",
      """
        id,advertiser,category,width,depth,page
        1,Ace Ford,cars,1,1,A1
        2,FreshWay,grocers,1,4,A2
        3,Bayside Toyota,cars,1,1,
        """,
    )
    write_file("stories.csv", "slug,length,priority\n")
    result = run_command(all_files)
    expect result.exit_code == 1
    expect words_of(result) == """
      Page A1 · News · 1 column × 4 in
        col 1  3-4 in  ad 1  Ace Ford, 1×1, cars
      Page A2 · News · 1 column × 4 in
        col 1  0-4 in  ad 2  FreshWay, 1×4, grocers
      Report
      Ads placed: 2 of 3
      Stories placed: 0 of 0
      Conflicts between competitors, for which these ads are left out
      - ad 3 (Bayside Toyota), 1×1, cars, booked for any page
        It only fits if competitors share or face a page, as ad 1 (Ace Ford) and ad 3 (Bayside Toyota) would.
      """
  })
}

test "two tall ads stand at the outside edge, with the wider one outermost" with scenarios {
  with_tool(() => {
    write_file("sections.csv", "section,pages,columns,depth\nNews,A1,6,6\n")
    write_file(
      "ads.csv",
      """
        id,advertiser,category,width,depth
        1,Pine Florist,,3,2
        2,Rialto Cinema,,1,6
        3,Hart Hardware,,2,5.25
        """,
    )
    write_file("stories.csv", "slug,length,priority\nflood,12,1\n")
    result = run_command(all_files)
    expect result.exit_code == 0
    expect words_of(result) == """
      Page A1 · News · 6 columns × 6 in
        col 1-3  0-4 in     flood  12 in, priority 1
        col 1-3  4-6 in     ad 1   Pine Florist, 3×2
        col 4    0-6 in     ad 2   Rialto Cinema, 1×6
        col 5-6  0.75-6 in  ad 3   Hart Hardware, 2×5.25
      Report
      Ads placed: 3 of 3
      Stories placed: 1 of 1
      """
  })
}

test "a story that falls back on the plan keeps a short part that jump_after allowed"
    with scenarios {
  with_tool(() => {
    write_file("sections.csv", "section,pages,columns,depth\nNews,A1-A3,1,4\n")
    write_file("ads.csv", "id,advertiser,category,width,depth\n")
    write_file("stories.csv", "slug,length,priority,jump_after\nbrief,5,1,3\n")
    expect run_command("--save plan {all_files}").exit_code == 0

    write_file("stories.csv", "slug,length,priority\nbrief,5,1\n")
    result = run_command("--from plan --lock A3 {all_files}")
    expect result.exit_code == 0
    expect words_of(result) == """
      Page A1 · News · 1 column × 4 in
        col 1  0-3.25 in  brief  3 in of 5, priority 1, see A2
      Page A2 · News · 1 column × 4 in
        col 1  0-2.25 in  brief  2 in of 5, priority 1, from A1
      Page A3 · News · 1 column × 4 in · locked
      Report
      Ads placed: 0 of 0
      Stories placed: 1 of 1
      Pages locked: 1 of 3
      """
  })
}

test "saving onto the stories file leaves it as it was, and still draws the dummy" with scenarios {
  with_tool(() => {
    write_file("sections.csv", "section,pages,columns,depth\nNews,A1,1,4\n")
    write_file("ads.csv", "id,advertiser,category,width,depth\n")
    write_file("stories.csv", "slug,length,priority\nbrief,3,1\n")
    result = run_command("--save stories.csv {all_files}")
    expect result.exit_code == 3
    expect words_of(result) == """
      Page A1 · News · 1 column × 4 in
        col 1  0-3 in  brief  3 in, priority 1
      Report
      Ads placed: 0 of 0
      Stories placed: 1 of 1
      """

    expect result.stderr == "dummy: the plan wasn't saved: stories.csv is one of the input files\n"
    expect read_file("stories.csv") == "slug,length,priority\nbrief,3,1\n"
  })
}

test "a misspelled column is refused by name, and no dummy is printed" with scenarios {
  with_tool(() => {
    write_file("sections.csv", "section,pages,columns,depth\nNews,A1,1,4\n")
    write_file(
      "ads.csv",
      """
        id,advertiser,category,width,depth,secton
        1,Ace Ford,cars,1,1,News
        """,
    )
    write_file("stories.csv", "slug,length,priority\n")
    result = run_command(all_files)
    expect result.exit_code == 2 and result.stdout == "" and result.stderr.contains("secton")
  })
}

test "late ads and stories go around a locked page" with scenarios {
  with_plan(() => {
    late_ads = ["2,Bayside Toyota,cars,1,6,,,,", ace]
    result = run_with("--from plan --lock A2", late_ads, [brief, flood, "late,2,3,,,"])
    expect result.exit_code == 0
    expect words_of(result) == """
      Page A1 · News · 1 column × 10 in
        col 1  0-10 in  flood  9.75 in of 16, priority 1, see A3
      Page A2 · News · 1 column × 10 in · locked
        col 1  0-3 in   brief  3 in, priority 2
        col 1  6-10 in  ad 1   Ace Ford, 1×4, cars
      Page A3 · News · 1 column × 10 in
        col 1  0-6.5 in    flood  6.25 in of 16, priority 1, from A1
        col 1  6.5-8.5 in  late   2 in, priority 3
      Page A4 · News · 1 column × 10 in
        col 1  4-10 in  ad 2  Bayside Toyota, 1×6, cars
      Report
      Ads placed: 2 of 2
      Stories placed: 3 of 3
      Pages locked: 1 of 4
      """
  })
}

test "what needs a locked page, or faces a locked competitor, is reported" with scenarios {
  with_plan(() => {
    late_ads = [ace, "2,Bayside Toyota,cars,1,2,,A3,1,8", "3,Pine Florist,,1,2,,A2,,"]
    result = run_with("--from plan --lock A1-A2,A4", late_ads, [flood, brief, "late,2,3,,A2,"])
    expect result.exit_code == 1
    expect words_of(result) == """
      Page A1 · News · 1 column × 10 in · locked
        col 1  0-10 in  flood  9.75 in of 16, priority 1, see A3
      Page A2 · News · 1 column × 10 in · locked
        col 1  0-3 in   brief  3 in, priority 2
        col 1  6-10 in  ad 1   Ace Ford, 1×4, cars
      Page A3 · News · 1 column × 10 in
        col 1  0-6.5 in  flood  6.25 in of 16, priority 1, from A1
      Page A4 · News · 1 column × 10 in · locked
      Report
      Ads placed: 1 of 3
      Stories placed: 2 of 3
      Pages locked: 3 of 4
      Conflicts between competitors, for which these ads are left out
      - ad 2 (Bayside Toyota), 1×2, cars, fixed on page A3 at column 1, 8 in down
        It can't be kept apart from ad 1 (Ace Ford) on A2.
      Ads that don't fit
      - ad 3 (Pine Florist), 1×2, booked for page A2
        It needs a page that's locked.
      Stories that don't fit
      - late, 2 in, priority 3, for page A2
        It needs a page that's locked.
      """
  })
}

test "a tied part keeps its place ahead of any ad or story" with scenarios {
  with_plan(() => {
    late_ads = [ace, "2,Hart Hardware,,1,2,,A3,1,5", "3,Pine Florist,,1,5,,A3,,"]
    result = run_with("--from plan --lock A1", late_ads, [flood, brief, "fire,9,0,,,"])
    expect result.exit_code == 1
    expect words_of(result) == """
      Page A1 · News · 1 column × 10 in · locked
        col 1  0-10 in  flood  9.75 in of 16, priority 1, see A3
      Page A2 · News · 1 column × 10 in
        col 1  0-3 in   brief  3 in, priority 2
        col 1  6-10 in  ad 1   Ace Ford, 1×4, cars
      Page A3 · News · 1 column × 10 in
        col 1  0-6.5 in  flood  6.25 in of 16, priority 1, from A1
      Page A4 · News · 1 column × 10 in
        col 1  0-9 in  fire  9 in, priority 0
      Report
      Ads placed: 1 of 3
      Stories placed: 3 of 3
      Pages locked: 1 of 4
      Ads that don't fit
      - ad 2 (Hart Hardware), 1×2, fixed on page A3 at column 1, 5 in down
        It would overlap flood on A3.
      - ad 3 (Pine Florist), 1×5, booked for page A3
        The other ads and the locks leave no room for it.
      """
  })
}

test "a tied story changes length from run to run, and a refusal keeps the plan" with scenarios {
  with_plan(() => {
    in_place = "--from plan --lock A1 --save plan"
    var result = run_with(in_place, [ace], ["flood,18,1,,A1,", brief])
    expect result.exit_code == 0
    expect words_of(result) == """
      Page A1 · News · 1 column × 10 in · locked
        col 1  0-10 in  flood  9.75 in of 18, priority 1, see A3
      Page A2 · News · 1 column × 10 in
        col 1  0-3 in   brief  3 in, priority 2
        col 1  6-10 in  ad 1   Ace Ford, 1×4, cars
      Page A3 · News · 1 column × 10 in
        col 1  0-8.5 in  flood  8.25 in of 18, priority 1, from A1
      Page A4 · News · 1 column × 10 in
      Report
      Ads placed: 1 of 1
      Stories placed: 2 of 2
      Pages locked: 1 of 4
      """

    saved = read_file("plan")
    expect run_with(in_place, [ace], ["flood,25,1,,A1,", brief]) == CommandResult {
      exit_code: 2,
      stderr: "dummy: can't lock A1: flood is now 25 in, but there's room for only 19.5 in of it, "
        + "with 9.75 in on A3\n",
    }

    expect read_file("plan") == saved

    // Only the listed page is locked, so now A1 takes the difference.
    result = run_with("--from plan --lock A3", [ace], ["flood,17,1,,A1,", brief])
    expect result.exit_code == 0
    expect words_of(result) == """
      Page A1 · News · 1 column × 10 in
        col 1  0-9 in  flood  8.75 in of 17, priority 1, see A3
      Page A2 · News · 1 column × 10 in
        col 1  0-3 in   brief  3 in, priority 2
        col 1  6-10 in  ad 1   Ace Ford, 1×4, cars
      Page A3 · News · 1 column × 10 in · locked
        col 1  0-8.5 in  flood  8.25 in of 17, priority 1, from A1
      Page A4 · News · 1 column × 10 in
      Report
      Ads placed: 1 of 1
      Stories placed: 2 of 2
      Pages locked: 1 of 4
      """
  })
}

test "a refusal prints no dummy, and names each page and what's at fault" with scenarios {
  with_plan(() => {
    expect run_with("--from plan --lock A2,A5", [], [flood, brief]) == CommandResult {
      exit_code: 2,
      stderr: "dummy: can't lock A5: the edition has no such page\n"
        + "dummy: can't lock A2: ad 1 is gone\n",
    }
  })
}

test "a bad plan or list of pages ends the tool with 2" with scenarios {
  (options, message) = each(
    ("--from lost --lock A1", "lost: no such file or folder"),
    ("--from ads.csv --lock A1", "ads.csv is damaged, or isn't a saved plan"),
    (
      "--from plan --lock A3-A1",
      `--lock should be a list of pages such as A1,C1-C6, but is "A3-A1"`,
    ),
    (
      "--from plan --lock A --lock A1",
      `--lock should be a list of pages such as A1,C1-C6, but is "A"`,
    ),
    ("--from plan", "--from and --lock have to be given together (see --help)"),
    ("--lock A1", "--from and --lock have to be given together (see --help)"),
  )
  with_plan(() => {
    expect run_command("{options} --save new {all_files}")
      == CommandResult { exit_code: 2, stderr: "dummy: {message}\n" }
    expect read_file("new") is none
  })
}

test "a second --lock adds to the first" with scenarios {
  with_plan(() => {
    stories_with_fire = [flood, brief, "fire,4,0,,A1,"]
    result = run_with("--from plan --lock A1 --lock A4", [ace], stories_with_fire)
    expect result.stdout.contains("Pages locked: 2 of 4\n")
    expect result.stdout.ends_with("for page A1\n  It needs a page that's locked.\n")
    expect result == run_with("--from plan --lock A1,A4", [ace], stories_with_fire)
  })
}

type PageList = first | inside | ends | last
type PageLists = List<PageList> where 1 <= it.size <= 4

test "every page that any --lock names is saved again as the plan had it" (lists: PageLists)
    with scenarios {
  with_plan(() => {
    before = saved_plan.decode(read_file("plan") else "") else panic("the plan was saved")
    var options = "--from plan --save plan", named = Set<Int>()
    for list in lists {
      (text, pages) = match list {
        :first => ("A1", [0, 0])
        :inside => ("A2-A3", [1, 2])
        :ends => ("A4,A1", [3, 0])
        :last => ("A4", [3, 3])
      }

      options.add(" --lock {text}")
      named.extend(pages)
    }

    // Each of these would take over its page.
    late = ["a,3,0,,A1,", "b,3,0,,A2,", "c,3,0,,A3,", "d,3,0,,A4,"]
    result = run_with(options, [ace], late + [flood, brief])
    expect result.stdout.contains("Pages locked: {named.size} of 4\n")
    after = saved_plan.decode(read_file("plan") else "") else panic("the plan was saved")
    expect after.only_on(named) == before.only_on(named)
  })
}

fn SavedPlan.only_on(self, pages: Set<Int>) -> (List<SavedAd>, List<Part>) {
  parts = @stories.flat_map(story => story.parts.filter(part => pages.has(part.page)))
  (@ads.filter(ad => pages.has(ad.spot.page)), parts)
}

test "--from or --save given twice ends the tool with 2, and nothing is written" with scenarios {
  (options, name) = each(
    ("--save plan --save spare", "--save"),
    ("--save=spare --save=spare", "--save"),
    ("--from plan --lock A1 --from plan --save spare", "--from"),
  )
  with_plan(() => {
    saved = read_file("plan")
    expect run_with(options, [], [flood])
      == CommandResult { exit_code: 2, stderr: "dummy: {name} was given twice (see --help)\n" }
    expect read_file("plan") == saved and read_file("spare") is none
  })
}

// This was saved when a tall ad could stand in the middle of a page, as ad 2 does on A2.
const tall_ad_plan: Str = embed "../test/tall_ad.plan"

test "an older plan opens, and its tall ad moves out only if the page isn't locked" with scenarios {
  (page, columns) = each(("A2", "4-5"), ("A1", "1-2"))
  with_tool(() => {
    write_file("sections.csv", "section,pages,columns,depth\nNews,A1-A2,6,21\n")
    write_file("plan", tall_ad_plan)
    booked = ["1,Pine,,3,5,,A2,,", "2,Hart,,2,21,,A2,,"]
    result = run_with("--from plan --lock {page}", booked, ["flood,6,1,,A1,"])
    expect result.exit_code == 0 and result.stdout.contains("  col {columns}  0-21 in   ad 2")
  })
}

test "standby ads are marked under their page, and don't affect the exit code" with scenarios {
  with_tool(() => {
    booked = [
      "1,Pine Florist,,1,2,,A2,,,",
      "2,Food Bank,,1,4,,,,,yes",
      "3,Subscribe,,1,3.5,,,,,yes",
    ]
    write_file("sections.csv", "section,pages,columns,depth\nNews,A1-A2,1,10\n")
    var result = run_with("", booked, ["flood,14,1,,A1,"])
    expect result.exit_code == 0 and result.stdout.contains("Standby ads placed: 1 of 2\n")

    result = run_with("", booked, ["flood,14,1,,A1,", "trial,5,2,,,"])
    expect result.exit_code == 1
    expect words_of(result) == """
      Page A1 · News · 1 column × 10 in
        col 1  0-10 in  flood  9.75 in of 14, priority 1, see A2
      Page A2 · News · 1 column × 10 in
        col 1  0-4.5 in  flood  4.25 in of 14, priority 1, from A1
        col 1  8-10 in   ad 1   Pine Florist, 1×2
        col 1  4.5-8 in  ad 3   Subscribe, 1×3.5, standby
      Report
      Ads placed: 1 of 1
      Standby ads placed: 1 of 2
      Stories placed: 1 of 2
      Stories that don't fit
      - trial, 5 in, priority 2, for any page
        There's room left for only 3.5 in of it, and it's too short to jump.
      Standby ads that didn't run
      - ad 2 (Food Bank), 1×4, booked for any page
        No free space is large enough.
      """
  })
}

const promotion = "1,Ace Ford,cars,1,4,,,,,yes"

// Saves a plan that has no stories, and the standby ad 1 on A2.
fn with_standby_plan(scene: fn()) {
  with_tool(() => {
    write_file("sections.csv", "section,pages,columns,depth\nNews,A1-A3,1,10\n")
    expect run_with("--save plan", [promotion]).exit_code == 0
    scene()
  })
}

test "a locked standby ad stays and keeps competitors away, and no other joins it" with scenarios {
  with_standby_plan(() => {
    late_ads = [
      "2,Subscribe,,1,2,,,,,yes",
      "3,Food Bank,,1,2,,A2,,,yes",
      "4,Bayside Toyota,cars,1,2,,A3,1,8,",
      promotion,
    ]
    result = run_with("--from plan --lock A2", late_ads)
    expect result.exit_code == 1
    expect words_of(result) == """
      Page A1 · News · 1 column × 10 in
      Page A2 · News · 1 column × 10 in · locked
        col 1  6-10 in  ad 1  Ace Ford, 1×4, cars, standby
      Page A3 · News · 1 column × 10 in
        col 1  8-10 in  ad 2  Subscribe, 1×2, standby
      Report
      Ads placed: 0 of 1
      Standby ads placed: 2 of 3
      Stories placed: 0 of 0
      Pages locked: 1 of 3
      Conflicts between competitors, for which these ads are left out
      - ad 4 (Bayside Toyota), 1×2, cars, fixed on page A3 at column 1, 8 in down
        It can't be kept apart from ad 1 (Ace Ford) on A2.
      Standby ads that didn't run
      - ad 3 (Food Bank), 1×2, booked for page A2
        It needs a page that's locked.
      """

    // Until its page is locked, it has no hold on its place.
    expect run_with("--from plan --lock A1", late_ads).exit_code == 0
  })
}

test "a locked standby ad has to be booked still, though it may become ordinary" with scenarios {
  with_standby_plan(() => {
    expect run_with("--from plan --lock A2", [])
      == CommandResult { exit_code: 2, stderr: "dummy: can't lock A2: ad 1 is gone\n" }
    result = run_with("--from plan --lock A2", ["1,Ace Ford,cars,1,4,,,,,no"])
    expect result.stdout.contains("  col 1  6-10 in  ad 1  Ace Ford, 1×4, cars\n")
    expect result.stdout.contains("Ads placed: 1 of 1\nStories placed")
  })
}

test "cutting a tied story lets a standby ad in at once, and an ordinary one next run"
    with scenarios {
  with_plan(() => {
    cut = ["flood,13,1,,A1,"]
    late_ads = ["2,Pine Florist,,1,5,,A3,,,", "3,Subscribe,,1,5,,A3,,,yes"]
    in_place = "--from plan --lock A1 --save plan"
    first = run_with(in_place, late_ads, cut)
    expect first.exit_code == 1
    expect first.stdout.contains("Ads placed: 0 of 1\nStandby ads placed: 1 of 1\n")

    second = run_with(in_place, late_ads, cut)
    expect second.exit_code == 0
    expect second.stdout.contains("Ads placed: 1 of 1\nStandby ads placed: 0 of 1\n")
  })
}
