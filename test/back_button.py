#!/usr/bin/env -S python3 -B
"""Back brings up a page that the browser had kept alive, and that page takes up the kept week."""
import chromium


def shown(tab):
    return tab.text(".clock strong"), tab.text(".tally dd")


def seconds_left(tab):
    minutes, seconds = tab.text(".clock span").removesuffix(" left").split(":")
    return int(minutes) * 60 + int(seconds)


with chromium.tab() as tab:
    tab.open_game()
    tab.skip_to_tomorrow()
    tab.value("window.is_first_page = true")
    tab.send("Page.navigate", url=tab.address.replace("127.0.0.1", "localhost") + "assets/")
    tab.wait_for("location.hostname == 'localhost' && document.readyState == 'complete'")
    tab.open_game()
    tab.skip_to_tomorrow()
    tab.skip_to_tomorrow()
    tab.toss(0.3, 0.75)
    tab.wait_for("document.querySelector('.clock span').textContent < '2:23'")
    left = seconds_left(tab)

    tab.value("history.back()")
    tab.wait_for("location.hostname == 'localhost'")
    tab.value("history.back()")
    tab.wait_for("window.is_first_page && document.visibilityState == 'visible'")
    tab.value("new Promise(requestAnimationFrame)")
    assert shown(tab) == ("Thursday", "29"), shown(tab)
    assert seconds_left(tab) <= left + 5, (seconds_left(tab), left)
    tab.wait_for("document.querySelector('.clock span').textContent < '2:21'")

    tab.toss(0.4, 0.75)
    tab.send("Page.reload")
    tab.wait_for("!window.is_first_page && document.querySelector('.clock') != null")
    assert shown(tab) == ("Thursday", "28"), shown(tab)
