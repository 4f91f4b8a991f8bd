// What tells one person from another in a picture.
import ../neighbors { Neighbor }
import ../street { Owner }

// `color` is worn as a shirt, and also marks that person's house and throws.
pub data Look { color: Literal, skin: Literal, hair: Literal }

const your_look = Look { color: "#2f7d3b", skin: "#e9b48a", hair: "#5b3a22" }

table neighbor_look(neighbor: Neighbor) -> Look {
  :mabel => Look { color: "#9552b8", skin: "#f6d0b6", hair: "#e6e3ea" }
  :gus   => Look { color: "#cf4436", skin: "#efb592", hair: "#7a4a2b" }
  :priya => Look { color: "#d33a83", skin: "#b97a4e", hair: "#26202b" }
  :otto  => Look { color: "#2f62c4", skin: "#f3c5a1", hair: "#d9822b" }
  :june  => Look { color: "#c98a00", skin: "#8d5a3a", hair: "#2b1d17" }
  :hank  => Look { color: "#d9651a", skin: "#7b4b2f", hair: "#221a17" }
  :lucia => Look { color: "#0f8f8f", skin: "#dba276", hair: "#6d2a1d" }
  :walt  => Look { color: "#66707f", skin: "#f2c9b0", hair: "#f4f2ee" }
  :noor  => Look { color: "#5a4bc9", skin: "#c99265", hair: "#8f84ec" }
}

pub fn of(person: Owner) -> Look {
  if person is :neighbor(neighbor) { neighbor_look(neighbor) } else { your_look }
}
