import test_tabs { BrowserTab, css, open_tab }
import ./page_helpers { open_work_file, saved_file }

with test_tabs

fn with_a_note_and_corrections() -> BrowserTab {
  tab = open_tab("/")
  tab.click("INV-2604")
  tab.type("Note for the reconciliation", "Asked Lim")
  tab.click("Close")
  tab.click("Correct")
  tab.click("Accept 11 suggestions")
  tab
}

test "unsigned work opens in another browser as it was, and stays after a reload" {
  tab = with_a_note_and_corrections()
  file = saved_file(tab)
  expect tab.downloads()[0].name == "reconciliation-2026-03-31-draft.json"

  other = open_tab("/", browser: "home")
  open_work_file(other, file)
  other.reload()
  expect other.stored(:local, "workpaper") == tab.stored(:local, "workpaper")
  other.click("Correct")
  expect other.texts(css("#gap")) == ["¥1,166,400"]
}

test "opening a file asks before it replaces work, and Undo doesn't reach back past it" {
  file = saved_file(open_tab("/", browser: "home"))
  tab = with_a_note_and_corrections()
  open_work_file(tab, file)
  tab.click("Cancel")
  expect tab.texts(css("#gap")) == ["¥1,166,400"]
  open_work_file(tab, file)
  tab.click("Replace it")
  tab.click("Correct")
  expect tab.texts(css("#gap")) == ["¥7,923,500"] and tab.is_disabled("Undo")
}

test "any other file is refused with a sentence, and the work stays as it was" {
  tab = with_a_note_and_corrections()
  (file, before) = (saved_file(tab), tab.stored(:local, "workpaper"))
  others: List<List<u8>> = [
    concat(["Ref,Date,Ccy,Amount\nA,2026-03-05,JPY,7"]),
    [],
    file.bytes[..file.size / 2],
    [0x8b],
  ]
  open_work_file(tab, others[each(0..4)])
  expect tab.has_text(css(".toast"), "That isn’t a whole file of work that this page saved")
  expect tab.stored(:local, "workpaper") == before and not tab.is_disabled("Undo")
}

// The page signed and saved these on 9 January 2027. Don't write them again: if one no longer opens
// as signed, then nor does the work that people have signed.
const signed_files = embed "../signed_files/"

test "the files that an earlier version signed open as signed, and offer the next month" {
  expect signed_files.size == 4
  (_, bytes) = signed_files[each(0..4)]
  tab = open_tab("/")
  open_work_file(tab, bytes)
  tab.click("Sign off")
  expect tab.texts(css(".stage")) == ["Signed off on 9 Jan 2027 by Sato"]
  expect tab.is_visible("Start next month")
}
