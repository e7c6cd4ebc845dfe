// The made-up salons that several subjects' tests use.
import ../helpers { Sale, monthly, repeated, sales_to }
import ../main { Setup }

// Ana looks after S1 and S2, and Ben after S3.
pub fn three_salons(sales: [Sale]) -> Setup {
  Setup {
    salons: ["S1,Bella Hair,Ana,555-0101", "S2,Curl Up,ana,", "S3,The Fringe,Ben,555-0103"],
    sales,
  }
}

// S1, S2 and S3 stop buying color after 2026-04-05. A freight line each week keeps the orders
// fresh.
pub fn three_lapses(other_sales: [Sale] = []) -> Setup {
  three_salons(
    monthly(Sale { day: 0, sku: "BOX", price: "100", salon: "S1" })
      + monthly(Sale { day: 0, sku: "BOX", price: "300", salon: "S2" })
      + monthly(Sale { day: 0, sku: "BOX", price: "200", salon: "S3" })
      + List.filled_by(40, week => Sale { day: week * 7, sku: "FREIGHT" })
      + other_sales
  )
}

// All of them used to buy 12 tubes every 28 days. S1 now takes one, and S2 four, and S2 has stopped
// buying shampoo. S3 gets the same in smaller orders of a replacement, and S4 stocked up. S5 and S6
// took one last tube, S6 with a day's more stock. S7 is like S1, but is a newer customer.
pub fn smaller_orders() -> Setup {
  sales = sales_to("S1", repeated(-56, 9, 12) + repeated(196, 5, 1))
    + sales_to("S2", repeated(-56, 7, 12) + repeated(140, 5, 4) + [(280, 7)])
    + sales_to("S2", repeated(84, 4, 2), "SH", "14.00")
    + sales_to("S3", repeated(-56, 8, 12))
    + sales_to("S3", repeated(168, 11, 3, gap: 14), "N", "13.00")
    + sales_to("S4", repeated(-56, 7, 12) + [(140, 72)] + repeated(168, 5, 1))
    + sales_to("S5", repeated(-56, 10, 12) + [(245, 1)])
    + sales_to("S6", repeated(-55, 10, 12) + [(245, 1)])
    + sales_to("S7", repeated(28, 6, 12) + repeated(196, 5, 1))
  Setup { products: ["TUBE,Color,60,ml,N", "N,Color,120,ml,", "SH,Shampoo,1000,ml,"], sales }
}

// All of them bought 12 tubes every 28 days in 2025, and S1 and S2 as many bottles of shampoo.
// Since then S1 has taken one tube, and the others one every 14 days, but once a few more.
pub fn token_orders() -> Setup {
  usual = repeated(-364, 13, 12)
  var sales = sales_to("S1", usual + [(70, 1)])
    + sales_to("S1", usual + [(70, 7)], "SH", "14.00")
    + sales_to("S2", usual + [(77, 1)], "SH", "14.00")
  for (salon, larger) in [("S2", (84, 2)), ("S3", (140, 2)), ("S4", (140, 7)), ("S5", (140, 6))] {
    later = repeated(0, 20, 1, gap: 14).map(each => if each.0 == larger.0 { larger } else { each })
    sales.append(sales_to(salon, usual + later))
  }

  Setup {
    products: ["TUBE,Color,60,ml,", "SH,Shampoo,1000,ml,"],
    sales,
    answers: [
      (
        "S1 switched --today 2026-01-26",
        "Recorded for S1: 2026-01-26 switched, quiet until 2026-07-25\n",
      ),
      ("S2 stopped --today 2026-03-16", "Recorded for S2: 2026-03-16 stopped\n"),
    ],
  }
}

// TUBE, B, OLD and NEW are all color, and OLD was replaced by NEW.
pub fn color_range(sales: [Sale]) -> Setup {
  Setup {
    products: ["TUBE,color,60,ml,", "B,color,60,ml,", "OLD,color,60,ml,NEW", "NEW,color,60,ml,"],
    sales,
  }
}

pub fn twice_as_often() -> List<Sale> {
  sales_to("S8", repeated(-336, 12, 12) + repeated(0, 7, 12, gap: 14))
}

pub fn back_after_a_year() -> List<Sale> {
  sales_to("S3", repeated(-364, 3, 12) + repeated(28, 3, 12))
}

// The last of its four orders is billed wrongly, and is credited and billed again two days later.
pub fn corrected(salon: Str, wrong: Str, right: Str) -> List<Sale> {
  sales_to(salon, repeated(0, 3, 12), price: right)
    + sales_to(salon, [(84, 12)], price: wrong)
    + sales_to(salon, [(86, -12)], price: "{wrong}.00")
    + sales_to(salon, [(86, 12)], price: right)
}

pub const four_orders = repeated(0, 4, 12)

pub fn returned_samples() -> List<Sale> {
  sales_to("S4", four_orders, price: "5.50") + sales_to("S4", [(91, 12), (95, -12)], "B", "0")
}

pub fn swapped_for_the_replacement() -> List<Sale> {
  sales_to("S5", four_orders, "OLD", "5.00")
    + sales_to("S5", [(91, -12)], "OLD", "0")
    + sales_to("S5", [(98, 12)], "NEW", "0.00")
}

pub fn free_switch() -> List<Sale> {
  sales_to("S1", four_orders, "OLD") + sales_to("S1", [(112, 12)], "NEW", "0")
}
