import test_tabs { css }
import server/scenarios
import ./account { signed_in }
import ./main { play }
import ./samples { larkspur_lane, load_samples, sample_user }

with scenarios

test "each person's list has just what they can deal with, longest waiting first" with test_tabs {
  play(() => {
    load_samples()
    expect chores_of("reviewer") == [
      "Review 2 revisions 9 Meetinghouse Hill Since Feb 24, 2027",
      "Review S-201 Rev 1 42 Larkspur Lane Since Feb 25, 2027",
    ]
    expect chores_of("inspector") == ["Look into 2 flags 42 Larkspur Lane Since Feb 19, 2027"]
    expect chores_of("technician") == ["Ready to close 118 Main Street Since Feb 26, 2027"]
    expect chores_of("dunmore") == [
      "Framing failed 305 Heron Pond Drive Since Feb 17, 2027",
      "S-101 Rev 1 was returned 305 Heron Pond Drive Since Feb 24, 2027",
    ]
    expect chores_of("vega") == ["A-101 Rev 1 was rescinded 16 Old Tannery Row Since Feb 15, 2027"]
    expect signed_in("admin").send(Server.worklist.mine()).is_empty()

    tab = sample_user("inspector").open_tab("/")
    tab.click("Look into 2 flags, 42 Larkspur Lane")
    expect tab.address() == "/permits/{larkspur_lane}?part=inspections"
  })
}

fn chores_of(name: Str) -> List<Text> { sample_user(name).open_tab("/").texts(css(".worklist li")) }
