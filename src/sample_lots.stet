// The sample depot's goods and lots. They're invented, and so are the allowances.
import ../share/product { Product }
import ./sample_story { Story }

const salmon = Product { name: "Salmon fillets", coldest: 0, warmest: 2, allowance: 120 }
const oysters = Product { name: "Live oysters", coldest: 2, warmest: 7, allowance: 90 }
const chicken = Product { name: "Fresh chicken", coldest: -2, warmest: 4, allowance: 120 }
const yogurt = Product { name: "Greek yogurt", coldest: 1, warmest: 5, allowance: 240 }
const salad = Product { name: "Baby leaf salad", coldest: 1, warmest: 5, allowance: 180 }
const berries = Product { name: "Raspberries", coldest: 0, warmest: 3, allowance: 150 }

pub const goods: List<Product> = [salmon, oysters, chicken, yogurt, salad, berries]

pub const stories: List<Story> = [
  // Released, and then put back on hold by a correction and a late report.
  Story {
    code: "SAL-2041",
    product: salmon,
    load: "6 pallets for Northgate Market",
    steps: [
      (540, :omar, :stay("Harbor packhouse")),
      (470, :omar, :drive("Truck 7", :dev)),
      (445, :dev, :warm(470, 450, "Loading at the packhouse", 4.5)),
      (290, :omar, :stay("Cold room 1")),
      (262, :dev, :warm(295, 270, "Doors open at bay 2", none)),
      (255, :omar, :warm(285, 260, "Counted on bay 2", 5.1)),
      (150, :ines, :decide(:released, "Core probe read 1.4 °C.")),
      (45, :dev, :correct(1, 470, 438, "The door log shows that we closed up later than I wrote.")),
      (40, :dev, :warm(385, 355, "Chiller cut out on the ring road", 6.8)),
    ],
  },

  // Nearly spent, and still out of cold.
  Story {
    code: "RSP-0877",
    product: berries,
    load: "320 trays for Hill Street Grocers",
    steps: [
      (430, :lena, :drive("Van 3", :mia)),
      (380, :mia, :warm(430, 385, "Loaded by hand at the farm", 9.0)),
      (230, :lena, :stay("Cold room 2")),
      (180, :lena, :warm(235, 185, "Queued for a free bay", 7.2)),
      (22, :omar, :warm(22, none, "Relabeling on bay 4", none)),
    ],
  },

  // Over its allowance.
  Story {
    code: "OYS-0312",
    product: oysters,
    load: "40 crates for Quayside Kitchen",
    steps: [
      (400, :omar, :drive("Truck 2", :tom)),
      (375, :tom, :warm(400, 380, "Loading at the beds", none)),
      (200, :tom, :warm(300, 215, "Broke down, and the chiller with it", 13.5)),
      (140, :lena, :stay("Cold room 1")),
    ],
  },

  // Nearly spent, by three spells of which two overlap.
  Story {
    code: "CHK-5530",
    product: chicken,
    load: "9 pallets for Eastfield Schools",
    steps: [
      (610, :lena, :stay("Millbrook plant")),
      (520, :lena, :drive("Truck 7", :dev)),
      (480, :dev, :warm(525, 485, "Waiting for paperwork", 6.0)),
      (330, :omar, :stay("Cold room 3")),
      (290, :dev, :warm(340, 300, "Unloading in the sun", none)),
      (270, :lena, :warm(325, 278, "The forklift's battery went flat", 7.4)),
    ],
  },

  // A spell that was put on the wrong lot, and withdrawn.
  Story {
    code: "YOG-1186",
    product: yogurt,
    load: "12 pallets for Northgate Market",
    steps: [
      (350, :omar, :drive("Truck 5", :mia)),
      (320, :mia, :warm(350, 325, "Loading at the dairy", none)),
      (190, :omar, :stay("Cold room 3")),
      (180, :lena, :warm(235, 185, "Queued for a free bay", 7.2)),
      (172, :lena, :withdraw(2, "This was RSP-0877, not the yogurt.")),
      (160, :omar, :warm(195, 165, "Counted on bay 1", 6.1)),
    ],
  },

  // Still on the road.
  Story {
    code: "SLD-7702",
    product: salad,
    load: "5 pallets for Riverside Hospital",
    steps: [
      (200, :lena, :stay("Fenland packhouse")),
      (95, :lena, :drive("Truck 7", :dev)),
      (75, :dev, :warm(95, 80, "Loading at the packhouse", none)),
    ],
  },

  // Released, and on its way out.
  Story {
    code: "YOG-1179",
    product: yogurt,
    load: "8 pallets for Riverside Hospital",
    steps: [
      (720, :omar, :drive("Truck 5", :mia)),
      (680, :mia, :warm(720, 690, "Loading at the dairy", none)),
      (520, :omar, :stay("Cold room 3")),
      (480, :omar, :warm(525, 485, "Counted on bay 1", 6.4)),
      (240, :ines, :decide(:released, "")),
      (160, :lena, :drive("Van 1", :tom)),
    ],
  },

  // Rejected.
  Story {
    code: "SAL-2033",
    product: salmon,
    load: "2 pallets for Quayside Kitchen",
    steps: [
      (1100, :omar, :drive("Truck 2", :tom)),
      (900, :omar, :stay("Cold room 1")),
      (690, :lena, :warm(905, 700, "Left behind the bay door at the change of shift", 11.2)),
      (600, :ines, :decide(:rejected, "Far over its allowance. Sent for disposal.")),
    ],
  },
]
