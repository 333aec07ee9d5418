// Bottles and labels that the log spells in more than one way.
import server/scenarios { CommandResult, run_command, write_file }
import ../fixtures { files_with }
import ./scene { expect_mistakes, send_command, sent_to_kiel, set_labs, set_log, with_cruise }

test "a bottle that is spelled two ways isn't overdrawn" with scenarios {
  (first, second) = each(("7", "7.0"), ("A7", "A07"), ("St 7", "St7"))
  with_cruise("Okafor,1010,DIC,600,\nOkafor,1029,DIC,600,\n", () => {
    set_log("1010,{first},1,1,1500,1000,1 L glass\n1029,{second},1,1,1500,1000,1 L glass\n")
    stdout = """
      sample  analysis   mL  investigator  lab
      1010    DIC       600  Okafor        Kiel

      lab     samples  capacity
      Bergen        0         2
      Kiel          1         2

      """
    why = "its bottle has only 400 mL left"
    stderr = "manifests: requests.csv:3: DIC on 1029 for Okafor is unmet: {why}\n"
    expect run_command("plan c") == CommandResult { exit_code: 3, stdout, stderr }
  })
}

test "a label that is logged with and without a leading zero isn't destroyed at two labs"
    with scenarios {
  with_cruise("Okafor,1010,nutrients,50,\nLindqvist,01010,DIC,500,\n", () => {
    write_file("c/bottles.csv", files_with("").bottles + "01010,7,1,1,1500,1000,60 mL HDPE\n")
    expect_mistakes([
      "bottles.csv:6: sample 01010 differs only in leading zeros from an earlier row's 1010",
    ])
  })
}

test "stations that only look alike have their own bottles" with scenarios {
  requests = ["1010", "1029", "1032", "1041", "1055", "1064"].map(id => "Okafor,{id},DIC,600,\n")
  with_cruise(requests.join(""), () => {
    set_labs([("Kiel", 6, "DIC")])
    set_log("""
      1010,7.1,1,1,1500,1000,1 L glass
      1029,7.01,1,1,1500,1000,1 L glass
      1032,7.10,1,1,1500,1000,1 L glass
      1041,71,1,1,1500,1000,1 L glass
      1055,7 1,1,1,1500,1000,1 L glass
      1064,710,1,1,1500,1000,1 L glass
      """)
    result = run_command("plan c")
    expect result.exit_code == 0 and result.stdout.count("600  Okafor        Kiel\n") == 6
  })
}

test "a manifest spells a bottle as its first row does" with scenarios {
  with_cruise("Okafor,1010,DIC,500,\nOkafor,1029,DIC,500,\n", () => {
    set_log("1010,St 7,1,N2,1500,1000,1 L glass\n1029,st07,01.00,n 02,1500,1000,1 L glass\n")
    result = run_command("{send_command} --dry-run")
    expect result.exit_code == 0
    expect result.stdout.ends_with("""
      sample  station  cast  bottle  depth_m  container  analysis  destructive  volume_ml  investigator
      1010    St 7     1     N2         1500  1 L glass  DIC       yes                500  Okafor
      1029    St 7     1     N2         1500  1 L glass  DIC       yes                500  Okafor


      """)
  })
}

test "two mailed bottles that turn out to be one are refused, until enough is released"
    with scenarios {
  with_cruise("Okafor,1010,DIC,600,\nOkafor,1029,DIC,600,\n", () => {
    set_log("1010,7,1,1,1500,1000,1 L glass\n1029,8,1,1,1500,1000,1 L glass\n")
    expect run_command(send_command).exit_code == 0

    set_log("1010,7,1,1,1500,1000,1 L glass\n1029,7.0,1,1,1500,1000,1 L glass\n")
    refused = run_command(send_command)
    expect refused.exit_code == 1 and refused.stderr.contains("its bottle no longer holds enough")

    expect run_command("release c Kiel 1029").exit_code == 0
    expect run_command("{send_command} --partial").stdout
      == sent_to_kiel.replace("revision 1", "revision 2")
  })
}
