// The trial that a first visit shows. It has one of each mistake that's easy to make and hard to
// see.
import ./sketch { sketch }
import ./trial { Trial, Variety }

const names = """
  Avocet Bittern Brambling Bunting Chough Curlew Dipper Dunlin Egret Fieldfare
  Firecrest Fulmar Gannet Godwit Goldcrest Harrier Heron Hobby Jackdaw Kestrel
  Lapwing Linnet Merlin Nightjar Nuthatch Osprey Ouzel Petrel Pipit Plover
  Quail Redwing Sanderling Shrike Siskin Skylark Teal Twite Wagtail Wren
  """

const long_meadow = sketch([
  "#    #    A    A6!  A17! B10  B7   B20  B32  C27  C3   C20  #    #    #",
  "#    A20! A2!  A7!  A15! B28  B6   B19  B27  C16  C18  C32  C4   C6   #",
  "A28! A21! A11! A29  A5   B31  B18  B30  B15  C5   C26  C33  C14  C12  C",
  "D26  D16  D24  D23  D1   E22  E9   E31  E2   E12  E23  H37  H38  H40  H35",
  "D31  D10  D12  D28  D29  E4   E1   E29  E11  E13  E8   H34  H40  H34  H39",
  "~F30 ~F14 D27  D19  D11  E5   E30  E33  E25  E21  E24  H39  H36  H35  H38",
  "~F25 ~F9  ~F22 ~F17 ~F4  G10  G13  G26  G8   G2   G25  I40  I39  I37  I36",
  "~F   ~F8  ~F32 ~F7  ~F3  ~G17 G3   G18  G22  G23  G15  I35  I38  I36  I",
  "#    ~F   ~F24 ~F13 ~F33 ~G21 G1   G9   G14  G19  G16  I37  I34  I    #",
])

pub fn example_trial() -> Trial {
  var varieties = List<Variety>()
  for name in names.words() {
    varieties.push(Variety { entry: varieties.size + 1, name, plants: 3 })
  }

  Trial { name: "Long Meadow", varieties, field: long_meadow }
}
