// The finished sets and the steps that the tests of trimming share.
import test_tabs { BrowserTab, css }
import ../../page_helpers { open_on, run_pair, run_pairs }

pub const use_only_for_a = "Use only this pair for A"

// A finished set that could be done in four. A's pair is rows 1 and 2, and B and C share row 3.
pub fn five_rows() -> BrowserTab {
  tab = open_on("A and (B or C)")
  run_pairs(tab, [("FTT", "TTT"), ("TFF", "TTF"), ("TFF", "TFT")])
  tab
}

// Row 6 makes a better pair for A with row 4, and that pair is on the bench.
pub fn six_rows() -> BrowserTab {
  tab = five_rows()
  run_pair(tab, "FTF", "TTF")
  tab
}

// A finished set of four rows, which is lean without trimming.
pub fn lean_at_once() -> BrowserTab {
  tab = open_on("A and (B or C)")
  run_pairs(tab, [("TFT", "TFF"), ("TFF", "TTF"), ("FFT", "TFT")])
  tab
}

// A finished set for six conditions, in which no two pairs share a case.
pub fn twelve_rows() -> BrowserTab {
  tab = open_on("(A and B) or (C and D) or (E and G)")
  run_pairs(tab, [
    ("FTFFFF", "TTFFFF"), ("TFTFTF", "TTTFTF"), ("FFFTFF", "FFTTFF"), ("FTTFFT", "FTTTFT"),
    ("FFFFFT", "FFFFTT"), ("TFFTTF", "TFFTTT"),
  ])
  tab
}

pub fn drop_rows(tab: BrowserTab, numbers: [Int]) {
  for number in numbers { tab.click("Drop row {number}") }
}

pub fn row_numbers(tab: BrowserTab) -> Text { tab.texts(css(".test-set .case-number")).join(" ") }

// Whatever the page says about her last drop.
pub fn drop_messages(tab: BrowserTab) -> List<Text> { tab.texts(css(".trimming .alert")) }
