// A fleet that's small enough for the page tests to work out every figure by hand.
//
//   combination                 devices  testers  failed  sign-ins  could fail, at 95%
//   Win · Edge · Slot · Desk        100       25       0       250    9
//   Win · Edge · USB · Desk          40        1       0       902   38
//   Mac · Safari · USB · Desk        20        4       1         8   14
//   Mac · Edge · USB · Counter       30        0
//   Win · Safari · Slot · Desk        8        0
//   Pad · Safari · Sled · Counter     2        0
import test_tabs { BrowserTab }
import ./files { counts_header }
import ./page { open_counts }

const rows = """
  {counts_header}
  Pad,Safari,Sled,Counter,2,,,
  Win,Edge,USB,Desk,40,,,
  Win,Edge,Slot,Desk,100,,,
  Win,Safari,Slot,Desk,8,,,
  Mac,Safari,USB,Desk,20,,,
  Mac,Edge,USB,Counter,30,,,
  Win,Edge,USB,Desk,,kiosk,900,0
  Win,Edge,USB,Desk,,kiosk,1,0
  Win,Edge,USB,Desk,,KIOSK,1,0
  Mac,Safari,USB,Desk,,mac-1,3,2
  Mac,Safari,USB,Desk,,mac-1,2,1
  Mac,Safari,USB,Desk,,mac-2,1,0
  Mac,Safari,USB,Desk,,mac-3,1,0
  Mac,Safari,USB,Desk,,mac-4,1,0
  """

pub fn open_clinic() -> BrowserTab {
  var text = "{rows}\n"
  for number in 1..=25 { text.add("Win,Edge,Slot,Desk,,laptop-{number},10,0\n") }
  open_counts(text)
}
