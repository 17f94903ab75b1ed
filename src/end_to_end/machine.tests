// Runs commands on the simulated machine, and reads and changes its disk. The program's folder is
// net/, and a day that's given as a number is in March 2027.
import file_details
import io
import system
import server/scenarios { CommandResult, main_host, run_command, write_file }

// Running commands

pub fn failure(message: Str) -> CommandResult {
  CommandResult { exit_code: 2, stderr: "dayfolders: {message}\n" }
}

pub fn would_follow(follower: Str, followed: Str) -> Text {
  "{follower} leads through the link of {followed} and would change with it, so nothing was changed"
}

pub fn expect_apply(exit_code: Int = 0, options: Str = "") {
  outcome = run_command("apply net{options}")
  expect (outcome.exit_code, outcome.stderr) == (exit_code, "")
}

pub fn expect_report(text: Str, options: Str = "") {
  expect run_command("changes net{options}") == CommandResult { stdout: text }
}

pub fn sections_of(preview_text: Str, title: Str) -> Text {
  sections = preview_text.trim().split_text("\n\n").filter(section => section.starts_with(title))
  sections.map(section => "{section}\n\n").join("")
}

// Approving a report, which is saved in the file "ok"

pub const apply_approved = "apply net --approved ok"

pub fn approve(options: Str = "") { write_file("ok", run_command("changes net{options}").stdout) }

// Approves whatever `changes` reports now, and expects `apply` to publish all of it.
pub fn approve_and_apply(options: Str) {
  approve(options)
  expect_apply(options: " --approved ok{options}")
  expect_report("Days changed: 0\n", options)
}

// Approves this very text, and expects `apply` to print it and then `ending`.
pub fn expect_approved_output(text: Str, options: Str, ending: Str) {
  write_file("ok", text)
  expect run_command("{apply_approved}{options}") == CommandResult { stdout: "{text}\n{ending}" }
}

pub fn expect_refusal(
  message: Str = "the changes aren't the ones approved, so nothing was changed",
  options: Str = "",
) {
  before = snapshot()
  expect run_command("{apply_approved}{options}") == failure(message)
  expect snapshot() == before
}

// Reading the disk

pub fn names_in(folder: Path) -> List<Text> {
  main_host().run_function(() => io.list_names(folder))
}

pub fn link_of(day: Int) -> Text? {
  main_host().run_function(() => {
    target = file_details.link_target(
      "net/days/2027-03-0{day}"
    ) catch io.Error { reason: :missing, .. } {
      return none
    }

    target.utf8()
  })
}

pub fn set_name_of(day: Int) -> Text {
  link = link_of(day) else panic("it was linked")
  link.strip_prefix("../sets/") else panic("apply made the link")
}

// The path of the set that this day of March links to.
pub fn set_of(day: Int) -> Text { "net/sets/{set_name_of(day)}" }

// The names and contents of the files that a reader finds for this day of March.
pub fn folder_on(day: Int) -> Text? {
  set = (try link_of(day)).trim_prefix("../sets/")
  var listing = ""
  for name in names_in("net/sets/{set}") {
    // read_file would find a hard-linked file under only one of its names.
    contents = main_host().run_function(() => io.read_text("net/sets/{set}/{name}"))
    listing.add("{name}\n{contents}")
  }

  listing
}

// What a reader finds for S1, wherever the day's link leads.
pub fn s1_on(date: Str) -> Text? {
  main_host().run_function(() => {
    text = io.read_text(system.any_path("net/days/{date}/S1.txt")) catch e {
      if e.reason is :missing | :not_folder | :invalid { return none }
      fail e
    }

    text
  })
}

// Every entry below net/, with its size, time and inode.
pub fn snapshot() -> List<(Text, io.Stat)> {
  main_host().run_function(
    () => io.Folder.open_to_read("net").walk("", _ => true).map(entry => (entry.name, entry.stat))
  )
}

// Changing the disk by hand

// Does what `ln -sfn` would, at a path below net/.
pub fn link_by_hand(path: Str, target: Str) {
  main_host().run_function(() => {
    io.remove_tree(system.any_path("net/{path}"))
    file_details.make_symlink(system.any_path(target), system.any_path("net/{path}"))
  })
}

pub fn set_mode(path: Str, mode: u16) {
  main_host().run_function(() => file_details.chmod(system.any_path(path), mode))
}

pub type Substitute = nothing | file | folder | link_to_original | broken_link

// Moves an entry below net/ to net/original, and puts something else in its place.
pub fn substitute(path: Str, kind: Substitute) {
  place = path.trim_prefix("net/")
  main_host().run_function(() => io.Folder.open_to_edit("net").rename(place, "original"))
  match kind {
    :nothing => {}
    :file => write_file(path, "wrong")
    :folder => main_host().run_function(() => io.make_folders(system.any_path(path)))
    :link_to_original => link_by_hand(place, "../".repeat(place.count("/")) + "original")
    :broken_link => link_by_hand(place, "nowhere")
  }
}
