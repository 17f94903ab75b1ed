// Mistakes that stop a run before it changes anything.
import server/scenarios { read_file, remove_file, run_command, write_file }
import ./machine { failure, names_in }
import ./networks { with_ten_days, with_three_days, works }

test "input that can't be read exits with 2" with scenarios {
  with_three_days(() => {
    expect run_command("preview nowhere") == failure("nowhere: no such file or folder")
    expect run_command("preview net --at noon").exit_code == 2
    write_file("net/timetables/typo", "priority 1\npriority 2")
    expect run_command("preview net") == failure("typo:2: the file already has a priority")
  })
}

test "nothing is changed if a file has a mistake, or a folder is in a link's place" with scenarios {
  with_three_days(() => {
    write_file("net/timetables/typo", "")
    expect run_command("apply net") == failure(`typo: the file has no "priority" row`)
    expect names_in("net") == ["timetables"]

    remove_file("net/timetables/typo")
    write_file("net/days/2027-03-02/mine", "by hand")
    expect run_command("apply net")
      == failure("net/days/2027-03-02: isn't a link, so move it away first")
    expect names_in("net/days") == ["2027-03-02"]
    expect read_file("net/days/2027-03-02/mine") == "by hand"
  })
}

test "a companion isn't lost in a comment that ends with a lone CR" with scenarios {
  with_three_days(() => {
    remove_file("net/timetables/bus")
    write_file("net/timetables/works", works.replace("requires", "# By bus to Thun\rrequires"))
    expect run_command("apply net") == failure("works:3: a row has to end with LF or CR LF")
    expect names_in("net") == ["timetables"]
  })
}

test "a companion that's written below a line stops the run" with scenarios {
  with_ten_days(() => {
    write_file(
      "net/timetables/works.txt",
      "priority 20\nruns 2127-03-01\nline S1\nrequires bus.txt\n",
    )
    expect run_command("apply net")
      == failure("works.txt:4: this applies to the whole file, so put it before the first line")
    expect names_in("net") == ["timetables"]
  })
}
