// A drawing of each kind of fish. They face left, as on a measuring board.
import ../../src/rows { Shape }

data Outline { body: Str, fins: Str }

pub view FishArt(shape: Shape, ...svg) {
  live drawing = outline(shape)

  <svg class="fish {shape.name}" viewBox="0 0 120 56" aria-hidden="true" ...>
    <path class="fins" d={@drawing.fins}/>
    <path d={@drawing.body}/>
    <path class="gill" d="M23 22q5 7 0 13M31 31l10 3"/>
    <circle class="eye" cx="13" cy="25.5" r="1.9"/>
  </svg>
}

table outline(shape: Shape) -> Outline {
  :bass    => Outline {
    body: "M0 28C8 19 24 12 44 12S82 20 98 24L117 15Q121 28 117 41L98 32C84 37 66 44 44 44S10 39 1 33L10 30Z",
    fins: "M36 14 40 5l5 3 4-4 4 4 4-2 4 8Q70 2 82 12l2 10ZM66 40q6 12 18 4V34ZM36 42l8 11 6-10Z",
  }
  :panfish => Outline {
    body: "M0 29C10 20 22 7 48 7S86 20 98 24L119 14Q114 28 119 42L98 32C86 37 74 49 48 49S10 38 0 29Z",
    fins: "M34 10 40 1l5 3 5-3 5 3 6-3Q86 0 92 14l-4 9ZM62 46q18 14 30-2l-4-10ZM36 45l9 10 5-8Z",
  }
  :perch   => Outline {
    body: "M0 29C10 22 22 16 42 16S80 22 99 25L120 15Q113 28 120 41L99 32C82 35 64 41 42 41S12 37 0 29Z",
    fins: "M30 19 34 4l5 4 4-5 4 5 5-3 3 6 4-1 2 9ZM65 20l5-12 15 6-1 10ZM70 36l7 12 8-5-1-10ZM33 39l8 11 6-10Z",
  }
  :pike    => Outline {
    body: "M0 28C8 26 12 20 34 19S84 20 102 25L120 15Q113 28 120 41L102 31C84 37 56 38 34 37S10 35 0 32L11 30Z",
    fins: "M80 23q4-16 17-9l-1 11ZM82 33q4 15 15 9l-1-11ZM54 36l8 10 4-10ZM26 35l7 9 4-8Z",
  }
  :trout   => Outline {
    body: "M0 29C6 21 24 15 48 15S84 22 101 25L120 15Q116 28 120 41L101 32C86 35 72 42 48 42S8 37 0 29Z",
    fins: "M46 17 53 4l14 6-2 9ZM86 23q4-8 8 1ZM78 35l7 11 8-4-2-10ZM54 40l8 10 4-11Z",
  }
  :catfish => Outline {
    body: "M2 30C4 22 22 16 40 16S80 23 100 25L120 12Q109 28 120 44L100 32C82 35 62 42 40 42S4 37 2 30Z",
    fins: "M34 18 40 2l11 16ZM80 23q8-9 12 2ZM66 37q12 15 28 1l-2-7ZM48 40l8 9 3-10ZM5 29Q-2 40 14 51 1 39 8 31ZM9 34q0 8 8 11-5-5-5-10ZM6 27Q2 14 20 8 6 16 9 26Z",
  }
  :carp    => Outline {
    body: "M0 31C8 22 24 9 48 9S84 20 99 23L120 11Q110 28 120 45L99 34C84 38 70 46 46 46S10 40 0 31Z",
    fins: "M44 11 50 0q8 8 36 12l2 10ZM76 39l7 13 9-6-3-11ZM46 44l8 11 6-11ZM24 41l8 10 5-7Z",
  }
}
