import ./rounding { Share }
import ./samples { tuesday }

test "a client's stretches are added up before they're rounded" {
  day = tuesday([
    "09:00,window,Figma,Acme",
    "09:07,window,Figma,Birch",
    "09:24,window,Figma,Acme",
    "09:31,idle,,",
  ])

  expect day.shares == [
    Share { client: "Acme", worked: 14 * 60, billed: 900 },
    Share { client: "Birch", worked: 17 * 60, billed: 900 },
  ]
}

test "doubtful time is neither billed nor used for rounding up" {
  day = tuesday([
    "09:00,window,Figma,Acme",
    "09:29,window,Numbers,Acme and Birch",
    "10:00,window,Figma,Acme",
    "18:00,idle,,",
  ])

  expect day.shares == [Share { client: "Acme", worked: 29 * 60, billed: 900 }]
  expect day.stretches[1].verdict == :doubtful(:contested(["Acme", "Birch"]))
  expect day.stretches[2].verdict == :doubtful(:silent)
}
