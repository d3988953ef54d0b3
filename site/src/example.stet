// An invented tender, which the page opens with. The low bid is loaded on rock.
import ./rules/figures { Estimate, Money }
import ./rules/findings { findings, settle }
import ./rules/tender { Bidder, Item, Pair, Policy, Quote, Range, Tender }

type RateAndAmount = (Money, Money)

fn item(
  code: Str,
  description: Str,
  quantity: Estimate,
  unit: Str,
  engineer_rate: Money,
  a: RateAndAmount?,
  b: RateAndAmount?,
) -> Item {
  quotes = Pair { a: quote(a), b: quote(b) }
  Item { code, description, unit, quantity, engineer_rate, quotes }
}

fn quote(written: RateAndAmount?) -> Quote {
  (rate, amount) = written else return Quote {}
  Quote { rate, amount }
}

fn schedule() -> List<Item> {
  var items: List<Item> = [
    item("1.1", "Site setup", 1, "LS", 48_000, (41_500, 41_500), (52_000, 52_000)),
    item("2.1", "Trench digging", 4200, "m³", 24, (22.40, 94_080), (24.60, 103_320)),
    item("2.2", "Rock excavation", 380, "m³", 115, (248, 94_240), (112, 42_560)),
    item("2.3", "Unsuitable soil", 520, "m³", 46, (71, 36_920), (47.50, 24_700)),
    item("2.4", "Dewatering", 30, "days", 420, none, (465, 13_950)),
    item("3.1", "450 mm pipe", 860, "m", 172, (167.50, 144_050), (176.50, 151_790)),
    item("3.2", "900 mm pipe", 410, "m", 395, (362, 148_420), (401, 164_410)),
    item("3.3", "Pipe bedding", 1150, "t", 38, (33.25, 32_837.50), (39.40, 45_310)),
    item("3.4", "Manholes", 14, "each", 4300, (4150, 58_100), (4420, 61_880)),
    item("3.5", "House connections", 46, "each", 640, (690, 31_740), (615, 28_290)),
    item("4.1", "Road base", 940, "m³", 62, (56.50, 53_110), (63.20, 54_908)),
    item("4.2", "Asphalt paving", 5600, "m²", 31, (28.40, 159_040), (31.90, 178_640)),
    item("4.3", "Concrete kerb", 720, "m", 54, (57, 41_040), (52.50, 36_750)),
  ]
  items[2].range = Range { low: 300, high: 560 }
  items[6].range = Range { low: 380, high: 430 }
  items[9].range = Range { low: 40, high: 60 }
  items[11].range = Range { low: 5200, high: 6200 }
  items[12].quotes.b.quantity = 700
  items
}

pub fn example() -> Tender {
  var tender = Tender {
    title: "Mill Lane storm drain (an example)",
    bidders: Pair {
      a: Bidder { name: "Harlow Civil", stated_total: 935_077.50 },
      b: Bidder { name: "Okafor Works", stated_total: 957_508 },
    },
    items: schedule(),
    policy: Policy { blanks: :rival },
  }

  // The panel has got as far as the blank, so there's a ranking to show.
  for finding in findings(tender) {
    if finding.is_blank() { settle(edit tender, finding) }
  }

  tender
}
