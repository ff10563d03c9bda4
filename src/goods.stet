// What the warehouse stocks. The founders drew the first six, and left the rest to the players.

pub table Good | phrase: Str | founding_picture: Str? {
  ox           | "an ox"     | "a1-b2 e1-d2 a2-e2 b2-b4-c5-d4-d2 b4-d4"
  door         | "a door"    | "b5-b1-d1-d5 c3-d3 a5-e5"
  fish         | "a fish"    | "a3-b2-c2-e4-e2-c4-b4-a3"
  jar          | "a jar"     | "b1-d1-d2-e3-c5-a3-b2-b1"
  tent         | "a tent"    | "a5-a3-c1-e3-e5-a5 a3-e3 c3-c5"
  water        | "water"     | "a2-b1-c2-d1-e2 a4-b3-c4-d3-e4"
  basket       | "a basket"  | none
  camel        | "a camel"   | none
  fence        | "a fence"   | none
  hook         | "a hook"    | none
  needle       | "a needle"  | none
  snake        | "a snake"   | none
  staff        | "a staff"   | none
  sword        | "a sword"   | none
  wheel        | "a wheel"   | none
  window       | "a window"  | none
}
