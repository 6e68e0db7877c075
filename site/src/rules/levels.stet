// The twelve beaches, from the Casamance in the south to Saint-Louis in the north. chart.stet says
// how to read a chart and a tide.

pub data Level { name: Text, tip: Text, chart: Text, tide: Text, par: Size }

pub const levels: List<Level> = [
  Level {
    name: "Cap Skirring",
    tip: "Hold Teranga by the stern, and the wave will swing her bow onto the sand. After that, hold a boat that's home whenever you want a wave to run.",
    chart: """
      ~~~~~~~~~
      ~~~~~~b~~
      ~~~~~~b~~
      ~~~~~~B~~
      ~~~~~~~~~
      ~~~~~~~~~
      ~~aaA~~~~
      .........
      =.......=
      =.......=
      =.1...2.=
      """,
    tide: "3> 4< 3> 4> 3<",
    par: 2,
  },
  Level {
    name: "Kafountine",
    tip: "Teranga is two squares from her place. Hold her bow while a wave leans the right way, and then her stern, to walk her sideways.",
    chart: """
      ~~~~~~~~~
      ~~a~~~~~~
      ~~a~~~~bB
      ~~A~~~~~~
      ~~~~~~~~~
      ~~~~~~~~~
      ..~~~~~~~
      .=.......
      .=...=...
      .=...=...
      ....1=.2.
      """,
    tide: "2> 3< 4> 4< 3> 4< 4>",
    par: 4,
  },
  Level {
    name: "Djiffer",
    tip: "Teranga is coming in stern first. It takes two swings to turn a boat round.",
    chart: """
      ~~~~~~~~~
      A~~~~~~~~
      a~~~~~~~~
      a~~~~Bbbb
      ~~~~~~~~~
      ~~~~~~~~~
      ~...~~~~~
      .........
      .=...=...
      .=...=...
      1=...=..2
      """,
    tide: "2> 2< 3< 3< 3< 3< 3<",
    par: 4,
  },
  Level {
    name: "Joal",
    tip: "Half isn't enough. A boat four squares long needs three of them on dry sand, or the backwash takes her out again.",
    chart: """
      ~~~~~~~~~
      ~~~~~~~~~
      ~~a~~~~~~
      ~~a~~~~~~
      ~~A~Bbbb~
      ~~~~~~~~~
      ~~~~~~~~.
      ........=
      ......=.=
      ......=.=
      ....1.=2.
      """,
    tide: "1< 3> 3< 3> 3> 1> 2<",
    par: 4,
  },
  Level {
    name: "Mbour",
    tip: "A boat that grounds in the wrong place isn't lost. She waits there until you hold her and swing her off.",
    chart: """
      ~~~~~~~~~
      C~~~~~~~~
      c~~~~~~~a
      c~~~b~~~a
      ~~~~B~~~A
      ~~~#~~~~~
      .~~~~~~~~
      .=...=...
      .=...=...
      .=...=...
      ..3.2.1..
      """,
    tide: "3< 3> 3< 2< 3> 3< 1> 2>",
    par: 5,
  },
  Level {
    name: "Bargny",
    tip: "A swing needs a clear block of squares, as wide as the boat is long. Make room before you need it.",
    chart: """
      ~~cC~aaA~
      ~~~~~~~~~
      ~~~~~~~~~
      #Bbb~~~~~
      ~~~~~~~~~
      ~~~~~~~~~
      ~~~~~~~~.
      .........
      .=...=...
      .=...=...
      .=32.=.1.
      """,
    tide: "4> 4< 3< 2< 1> 4> 1< 3> 3>",
    par: 6,
  },
  Level {
    name: "Soumbédioune",
    tip: "A boat with no room to swing stays just where she is. Sometimes that's exactly what you want.",
    chart: """
      ~~~~~~~~~
      ~C~a~~~~~
      ~c~a~~~~~
      ~~~AbbB~~
      ~~~~~~~~~
      ~~~~~#~~~
      ~~...~~~~
      .........
      ......==.
      ......==.
      3..12.==.
      """,
    tide: "3< 1< 2< 2> 4> 4< 3> 1< 3>",
    par: 6,
  },
  Level {
    name: "Ouakam",
    tip: "A rock stops whatever drifts onto it, but the backwash still drags that boat out. It can buy you time.",
    chart: """
      ~~~~~~~~~
      ~~~~~a~~~
      ~~bB~a~~~
      ~~~~~A~~#
      ~~~~~ccC~
      ~~#~~~~~~
      .~~~~~~~~
      ......=..
      =.....=..
      =.....=..
      =..2.3.1.
      """,
    tide: "4> 2> 1> 4< 2> 2< 4< 4> 3> 4<",
    par: 7,
  },
  Level {
    name: "Yoff",
    tip: "Four boats, and still one crew. Begin with whichever will be in trouble soonest.",
    chart: """
      B~~~~~~~~
      b~~~~~~~~
      ~~Dd~ccC~
      ~~~~aaA~~
      ~~~~~~~~~
      ~~~~~~~~~
      ...~~~~~~
      ......=..
      ......=.=
      ......=.=
      2..413..=
      """,
    tide: "3< 2< 3> 2> 2> 1> 3> 4< 2< 2> 3<",
    par: 8,
  },
  Level {
    name: "Kayar",
    tip: "Read the whole tide before you start. The small waves give you time, and the big ones take it away.",
    chart: """
      ~~~cC~Ddd
      ~~~~Aaa~~
      ~~~~Bbbb~
      ~~~~~~~~~
      ~~#~~~~~~
      ~~~~~~~~~
      ~~~~~~~~.
      ==.......
      ==.......
      ==.......
      ...31.42.
      """,
    tide: "1> 4> 2> 3< 1< 1< 3< 4> 4< 4< 1> 1>",
    par: 9,
  },
  Level {
    name: "Fass Boye",
    tip: "A boat two squares long walks one column at a time, and slips through where the others can't.",
    chart: """
      ~~~~~~~~~
      ~~Cccc~dD
      ~~~~~~~Aa
      ~~~~~~~~~
      ~bbB~~~~~
      ##~~~~~~~
      ~~~~~~~..
      ....=....
      ..=.=.=..
      ..=.=.=..
      ..=2.3=14
      """,
    tide: "4< 4> 1> 4> 4> 2< 2> 3> 4> 4> 3> 3< 3>",
    par: 10,
  },
  Level {
    name: "Guet Ndar",
    tip: "Five boats, and hardly a gap on the sand. Bring them all in.",
    chart: """
      ~aaA~~B~~
      ~~~dD~b~E
      ~~~~~~~~e
      ~~~~cccCe
      ~~~~~~~~~
      ~~~~~~~~~
      ~~~~...~~
      .........
      =.=...=..
      =.=...=..
      =1=.34=25
      """,
    tide: "2> 4> 4> 4< 3> 4< 3< 3> 2< 3< 3> 4< 4> 1>",
    par: 11,
  },
]
