// The `summary` command.
import server/scenarios { CommandResult, read_file, remove_file, run_command }
import ./scene { set_labs, set_log, set_ranges, set_requests, with_cruise }

test "summary counts each investigator's analyses, and says where they're short" with scenarios {
  with_cruise("", () => {
    set_labs([("Bergen", 9, "nutrients;salinity"), ("Kiel", 1, "DIC;nutrients")])
    set_log("""
      1010,12,1,1,5,10000,HDPE
      1029,12,1,1,5,10000,glass
      1032,07,1,1,5,10000,HDPE
      1041,7.0,1,2,50,10000,glass
      1055,7,2,1,100,10000,glass
      1064,12,1,2,50,10000,glass
      1078,7,2,2,500,10000,HDPE
      """)
    set_ranges("""
      Okafor,,all,,HDPE,1078,nutrients,50,Bergen
      Lindqvist,,1..20,,glass,,DIC,500,
      Okafor,,7,500,,,salinity,200,
      OKAFOR,1029,,,,,salinity,200,
      """)
    stdout = """
      investigator  analysis   asked  met  short at
      Okafor        nutrients      2    2
      Lindqvist     DIC            4    1  12 (1); 07 (2)
      Okafor        salinity       2    2

      """
    expect run_command("summary c") == CommandResult { exit_code: 3, stdout }
    expect read_file("c/mailed.json") is none
  })
}

test "summary exits with 0 if nobody is short, and with 2 for a missing file" with scenarios {
  with_cruise("ann,1029,dic,5,\nBo,1032,DIC,5,\nAnn,1032,DIC,5,\nANN,1032,salinity,5,\n", () => {
    stdout = """
      investigator  analysis  asked  met  short at
      ann           DIC           2    2
      Bo            DIC           1    1
      ANN           salinity      1    1

      """
    expect run_command("summary c") == CommandResult { stdout }

    set_requests("")
    expect run_command("summary c")
      == CommandResult { stdout: "investigator  analysis  asked  met  short at\n" }

    remove_file("c/labs.csv")
    expect run_command("summary c")
      == CommandResult { exit_code: 2, stderr: "manifests: c/labs.csv: no such file or folder\n" }
  })
}
