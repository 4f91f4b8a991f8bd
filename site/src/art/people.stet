// The people. A figure is drawn facing right, with its feet at the origin.
import ../street { Owner }
import ./looks

pub type Mood = calm | glad | cross | startled
pub type Pose = standing | walking | holding | throwing | cheering

pub view Figure(person: Owner, pose: Pose = :standing, mood: Mood = :calm) {
  look = looks.of(person)

  <g class="figure {pose.name}">
    <ellipse class="shadow" rx="15" ry="3"/>
    <path class="leg back" d="M-5 -22V-3h3"/>
    <path class="leg front" d="M5 -22V-3h3"/>
    <g class="upper">
      <Arm side={-1} skin={look.skin}/>
      <path d="M-12 -20q-2 -28 12 -28t12 28z" fill={look.color}/>
      <Arm side={1} skin={look.skin}/>
      <g transform="translate(0 -60)"><Head person={person} mood={mood}/></g>
    </g>
  </g>
}

view Arm(side: Int, skin: Literal) {
  <g transform="translate({side * 8} -41)">
    <g class={if side > 0 { "arm front" } else { "arm back" }}>
      <rect x="-3" y="-2" width="6" height="21" rx="3" fill={skin}/>
    </g>
  </g>
}

// A head that stands alone, as beside a name.
pub view Portrait(person: Owner) {
  <svg class="portrait" viewBox="-23 -26 46 46" aria-hidden="true">
    <Head person={person} mood={:calm}/>
  </svg>
}

view Head(person: Owner, mood: Mood) {
  look = looks.of(person)

  <g class="head">
    <g fill={look.hair}><HairBehind person={person}/></g>
    <circle r="14" fill={look.skin}/>
    <g fill={look.hair}><HairInFront person={person} color={look.color}/></g>
    <circle class="eye" cx="-2" cy="0" r="1.7"/>
    <circle class="eye" cx="7" cy="0" r="1.7"/>
    <path class="line" d={expression(mood)}/>
  </g>
}

table expression(mood: Mood) -> Str {
  :calm     => "M0 7.5q3 2 6 0"
  :glad     => "M-2 6q4.5 7 9 0z"
  :cross    => "M0 9q3 -3 6 0M-5 -5l5 2M10 -5l-5 2"
  :startled => "M1 8a2 2.5 0 1 0 4 0a2 2.5 0 1 0 -4 0"
}

view HairBehind(person: Owner) {
  :neighbor(neighbor) = person else return

  match neighbor {
    :mabel => <circle cx="-4" cy="-17" r="7"/>
    :priya => <path d="M-14 -6q-7 14 -3 25q8 -2 9 -12z"/>
    :june => {
      <circle cx="-13" cy="-11" r="8"/>
      <circle cx="13" cy="-11" r="8"/>
    }
    :lucia => <path d="M-17 13q-4 -30 17 -30t17 30z"/>
    :noor => <path d="M0 -18q18 0 18 18t-18 20q-18 -2 -18 -20t18 -18z"/>
    else => {}
  }
}

view HairInFront(person: Owner, color: Literal) {
  match person {
    :you => {
      <path d="M-11 -8q1 -13 11 -13t11 13z" fill="#f0cf72"/>
      <path d="M-21 -6q21 -8 42 0q-21 2 -42 0z" fill="#f0cf72"/>
    }
    :neighbor(:mabel) => {
      <path d="M-14 -1q0 -15 14 -14t14 11q-8 -1 -12 -6q-6 8 -16 9z"/>
      <path
        class="line thin"
        d="M-6 0a4 4 0 1 0 8 0a4 4 0 1 0 -8 0M3 0a4 4 0 1 0 8 0a4 4 0 1 0 -8 0"
      />
    }
    :neighbor(:gus) => {
      <path d="M-14 -5q0 -12 14 -12t13 9l9 3z" fill={color}/>
      <path class="flat" d="M-4 7q2 -6 7 -4q5 -2 7 4q-7 -2 -14 0z"/>
    }
    :neighbor(:otto) => <path d="M-14 -1q-1 19 15 19t13 -19q-3 5 -6 4h-10q-7 1 -12 -4z"/>
    :neighbor(:hank) => {
      <path d="M-14 -5q-2 -15 14 -15t14 15z"/>
      <path d="M-14 -9h28v4.5h-28z" fill="#fff8e7"/>
    }
    :neighbor(:walt) => {
      <path d="M-13 -8q-7 4 -2 12q6 -4 2 -12z"/>
      <path d="M-14 -7q1 -11 15 -10q9 1 18 10z" fill="#8a7b5c"/>
    }
    :neighbor(:noor) => <path d="M-14 -1q2 -15 14 -14t14 14q-5 -8 -13 -8t-15 8z"/>
    else => <path d="M-14 0q-1 -15 14 -15t14 13q-6 -2 -9 -7q-7 7 -19 9z"/>
  }
}
