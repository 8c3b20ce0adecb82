import ./fixtures { report_of }
import ./outcome { Findings }
import ./report { Row }
import ./units { volume_of }

test "titers agree if at least two are chosen, and they span no more than 0.10 mL" {
  close = report_of([23.80, 23.90, 23.80], 0.1, left_out: [24.50])
  expect titers_agree(close) and written_spread(close) == 0.10
  chain = report_of([23.80, 23.90, 24.00], 0.1)
  expect not titers_agree(chain) and written_spread(chain) == 0.20
  lone = report_of([23.80], 0.1, left_out: [23.80])
  expect not titers_agree(lone) and written_spread(lone) is none
}

// The meniscus falls from 2.00 mL by this many drops, and each reading is out by so much.
fn titrated(drops: Int, first: Milliliters = 0.0, final: Milliliters = 0.0) -> Outcome {
  Outcome {
    findings: Findings {
      first_level: 40,
      final_level: 40 + drops,
      replayed_titers: [476; 7],
      has_indicator: true,
    },
    row: Row { first: 2.00 + first, final: volume_of(40 + drops) + final, is_chosen: true },
  }
}

test "Agreement takes two titers or more, all within 0.10 mL, whether or not they're right" {
  expect earns_mark([titrated(476), titrated(478)]) and earns_mark([titrated(490), titrated(490)])
  expect not earns_mark([titrated(476), titrated(479)])
  expect not earns_mark([titrated(478), titrated(480), titrated(476)])
  expect not earns_mark([titrated(476, final: each(0.0, 1.00))])
}

test "titers that agree as written earn Agreement, however they were read" {
  expect earns_mark([titrated(476), titrated(479, final: -0.05)])
  expect earns_mark([titrated(476), titrated(490, final: -0.70)])
}

test "a reading that keeps its own mark can lose Agreement, and one that loses its own can't" {
  expect not earns_mark([titrated(476), titrated(478, final: each(0.01, 0.05))])
  expect earns_mark([titrated(476), titrated(478, final: each(0.06, 1.00))])
  expect earns_mark([titrated(476, first: 0.06), titrated(478)])
}

test "a misreading doesn't excuse titers that would have disagreed anyway" {
  expect not earns_mark([titrated(476), titrated(479, final: 1.00)])
  expect not earns_mark([titrated(476, final: 0.20), titrated(479, final: 0.20)])
}

test "titers that really agreed keep Agreement through a misreading, whatever else is a little out" {
  expect earns_mark([titrated(476, final: -0.05), titrated(478, final: 1.00)])
}

test "titers that agree once every misreading is put right keep Agreement" {
  expect earns_mark([titrated(476, final: 0.05), titrated(479, final: 1.00)])
  expect earns_mark([titrated(476, final: 0.05), titrated(479, first: 0.50, final: 1.00)])
}

test "titers that agree with only some misreadings put right lose Agreement" {
  expect not earns_mark([titrated(476, first: -0.70), titrated(490, final: 1.00)])
  expect not earns_mark([titrated(476, final: 0.70), titrated(490, first: -1.00)])
  expect not earns_mark([titrated(476), titrated(496, first: 1.00, final: 1.00)])
}
