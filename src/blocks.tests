import ./samples { tuesday }

test "a block carries on over a pause, and ends at a break or a change of owner" {
  found = gather(
    tuesday([
      "09:00,window,Figma,Acme",
      "09:05,window,Mail,Acme",
      "09:10,idle,,",
      "09:15,active,,",
      "09:20,idle,,",
      "10:00,active,,",
      "10:10:30,window,Figma,Birch",
      "10:20,window,Numbers,Acme and Birch",
      "10:30,idle,,",
    ]).stretches
  )

  expect found.map(block => block.times_text()) == [
    "2027-01-05 09:00-09:10,09:15-09:20",
    "2027-01-05 10:00-10:10:30",
    "2027-01-05 10:11-10:20",
    "2027-01-05 10:20-10:30",
  ]
  expect found[0].extent_text() == "09:00-09:20"
  expect found[0].seconds() == 15 * 60
}
