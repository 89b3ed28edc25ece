// What `motion` lists.
import server/scenarios { run_command }
import ../main { with_tool }

test "motion has a row for each step" with scenarios {
  with_tool(() => {
    expect run_command("motion -", input: "phrase a\nslide C7 D7 30, pause 5").stdout == """
      ms,track,piston,valve_percent,beak_degrees,breathing,air_percent,spring_percent
      0,1,170,0,0,0,100,100
      5,1,173,33,3,0,100,100
      10,1,176,67,10,0,99,100
      15,1,179,100,18,0,99,100
      20,1,182,100,24,0,98,100
      25,1,185,51,22,0,98,100
      30,1,189,0,14,0,97,100
      35,1,189,0,7,0,98,100

      """
  })
}

test "motion shows a fast box's spring running down sooner" with scenarios {
  with_tool(() => {
    expect run_command("motion -", input: "step 2\ntracks 1\nphrase a\nnote C7 40\n").stdout == """
      ms,track,piston,valve_percent,beak_degrees,breathing,air_percent,spring_percent
      0,1,170,0,0,0,100,100
      2,1,170,33,2,0,100,100
      4,1,170,67,6,0,100,100
      6,1,170,100,11,0,99,100
      8,1,170,100,15,0,99,100
      10,1,170,100,19,0,99,100
      12,1,170,100,21,0,99,99
      14,1,170,100,23,0,98,99
      16,1,170,100,25,0,98,99
      18,1,170,100,26,0,98,99
      20,1,170,100,27,0,97,99
      22,1,170,100,28,0,97,99
      24,1,170,100,28,0,97,99
      26,1,170,100,29,0,96,99
      28,1,170,100,29,0,96,99
      30,1,170,100,29,0,96,99
      32,1,170,100,29,0,96,99
      34,1,170,100,30,0,95,99
      36,1,170,100,30,0,95,99
      38,1,170,51,27,0,95,98
      40,1,170,0,22,0,95,98

      """
  })
}
