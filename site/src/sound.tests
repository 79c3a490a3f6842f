import test_tabs
import ./crow { Event, Fright }
import ./evening { Reaction }
import ./porch { sit_down }
import ./yard { Spot }

test "only a startled crow caws at a landing" {
  spot = Spot { x: 0, y: 900 }
  event = Event { what: :landing([Fright { name: :soot, spot }]), spot }
  reactions = [
    Reaction { name: :soot, lesson: :own_startle },
    Reaction { name: :mote, lesson: :others_startle },
  ]
  expect tones_for(:happened(event, reactions)).map(tone => tone.from) == [370.0, 370.0]
}

test "turning the sound off is remembered" with test_tabs {
  tab = sit_down()
  expect tab.attribute("Sound", "aria-pressed") == "true"
  tab.click("Sound")
  tab.reload()
  expect tab.attribute("Sound", "aria-pressed") == "false"
}
