import system { FakeDisk }
import ./samples { march }

test "a file isn't shelved if an edit during the run makes it govern again"
    with Fs, Disk, FileInfo, FileControl = FakeDisk.new() {
  Fs.write_file("net/timetables/regular", "priority 0\nruns 2027-03-05\nline S1")
  Fs.write_file("net/timetables/works", "priority 9\nruns 2027-03-05\nline S1")
  top = io.Folder.open_to_edit("net")
  network = Network(load(top))
  plan = Plan(network, march(1))
  expect plan.retired == [0]

  top.save("timetables/works", "priority 9\nruns 2027-03-06\nline S1")
  expect shelve(top, network, plan) fails EditedMeanwhile {}
  expect top.list_names("timetables") == ["regular", "works"]
}
