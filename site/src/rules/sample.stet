// A study to explore on a first visit. The volunteers, and who says what where, are invented.
import random
import time
import ./interview { Details, Topic }
import ./study { Study }

const neighborhoods: List<Text> = ["Kibera", "Dandora", "Eastleigh", "Buruburu"]

// The sample is never added to another study, so its numbers are enough to tell its interviews
// apart.
const stamp = "sample"

// The first spelling is the usual one. Each digit is how popular the word is in one neighborhood.
table word_list(topic: Topic) -> Str {
  :money   => """
    doh/dooh/doo:8788 ganji:5945 mullah/mula:4549 chapaa/chapa:9554 mkwanja:4483 pesa:3363
    mbesha:1712 cheddar/cheda:0116 mavumba:6210 ankara:1060 manoti:3232 keroma:0501 munde:4100
    ngiri:2323 soo:3222 mbao:2210 thao:1113 mapeni:2021
    """
  :friends => """
    beshte/beste/beshteh:8679 arif/arifu:4594 morio/morioh:5924 msee/mse:6656 boyz/boys:3337
    mtu_wangu:8343 buda:3522 mbogi:2712 jamaa:3252 mzeiya:2314 bazenga:1302 mshikaji:1040
    fam:0014 rende:1400 brathe:4111 chali:2112 gathee:0201 kizee:1110 ndugu:1020 mnati:1100
    """
  :buses   => """
    mathree/mathri/ma3:8787 nganya/ng'anya:5948 mat:6568 manyanga:7463 buu/bu:5352 ndai:2423
    moti:3222 dinga:1312 nissan:3140 wangora:1401 choda:0302 jav:0014 dungu:2010 basi:1020
    mboko:1200 gari:1120 jive:1101 forward:0210 mbus:2001 kanyanga:1011 ngoma:0111 shuttle:0012
    """
}

// Money has been asked about until it's nearly exhausted, and buses have only been begun.
table rounds(topic: Topic) -> Int {
  :money   => 8
  :friends => 6
  :buses   => 3
}

pub fn sample_study() -> Study {
  var study = Study(), rng = random.new(254)
  for round in 0..rounds(:money) {
    for place in 0..neighborhoods.size {
      for topic in Topic.all {
        if round < rounds(topic) {
          invent_interview(edit study, edit rng, details(topic, round, place), place)
        }
      }
    }
  }

  study.merge(:money, "dooh", "doh")
  study.merge(:buses, "ma3", "mathree")
  study.start(details(:money, rounds(:money), 0), stamp)
  for typed in ["chapaa", "dooh", "mavumba", "doh"] { study.change_open(open => open.add(typed)) }
  study.change_open(open => open.add("ganji", is_prompted: true))
  study
}

fn details(topic: Topic, round: Int, place: Int) -> Details {
  Details {
    topic,
    neighborhood: neighborhoods[place],
    volunteer: "V{round * neighborhoods.size + place + 1}",
    day: time.Date.of(2026, 11, 2 + 2 * round + place / 2) else panic("November is long enough"),
  }
}

fn invent_interview(edit study: Study, edit rng: random.Rng, about: Details, place: Int) {
  rows = word_list(about.topic).words().list()
  var weights = rows.map(row => F64(popularity(row, place).pow(2)))
  volunteered = 4 + rng.below(4)
  study.start(about, stamp)
  for turn in 0..volunteered + rng.below(2) {
    picked = rng.weighted(weights) else break
    weights[picked] = 0.0
    typed = pick_spelling(rows[picked], edit rng)
    study.change_open(open => open.add(typed, is_prompted: turn >= volunteered))
  }

  study.finish()
}

fn popularity(row: Str, place: Int) -> Int {
  row[row.size - neighborhoods.size + place].to_digit(10) else panic("a row ends with its digits")
}

fn pick_spelling(row: Str, edit rng: random.Rng) -> Text {
  spellings = row.cut(':').0.split('/').list()
  spellings[if rng.chance(0.45) { rng.below(spellings.size) } else { 0 }].replace("_", " ")
}
