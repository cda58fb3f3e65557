// Drawings of the travelers. They're decoration, since a name or a city is always written nearby.
import ./cast { Person }

pub type Mood = calm | puzzled | happy | glum

// The whole traveler, with a suitcase.
pub view Figure(person: Person, mood: Mood = :calm, is_walking: Bool = false) {
  <svg class="figure" class.walking={is_walking} viewBox="-12 0 84 104" aria-hidden="true">
    <ellipse class="shadow" cx="33" cy="99" rx="27" ry="4.5"/>
    <path class="handle" d="M50 66 H58 V76"/>
    <rect class="suitcase" x="49" y="74" width="17" height="23" rx="4" fill={person.color}/>
    <path class="straps" d="M54.5 78 V93 M60.5 78 V93"/>
    <path class="leg" d="M24 76 V96 h-3"/>
    <path class="leg other" d="M36 76 V96 h3"/>
    <g class="body">
      <path class="arm" stroke={person.color} d="M42 52 L49 65"/>
      <circle cx="50" cy="66.5" r="3.2" fill={person.skin}/>
      if mood == :puzzled or mood == :happy {
        <g class="waving">
          <path class="arm" stroke={person.color} d="M18 52 L6 38"/>
          <circle cx="4.5" cy="36" r="3.4" fill={person.skin}/>
        </g>
      } else {
        <path class="arm" stroke={person.color} d="M18 52 L12 68"/>
        <circle cx="11.5" cy="70.5" r="3.2" fill={person.skin}/>
      }
      <path
        fill={person.color}
        d="M15 76 V56 Q15 44 30 44 Q45 44 45 56 V76 Q45 81 40 81 H20 Q15 81 15 76"
      />
      <path class="lanyard" d="M24 46 L30 61 L36 46"/>
      <rect class="pass" x="26" y="60" width="8" height="10" rx="1.5"/>
      <Head person={person} mood={mood}/>
    </g>
  </svg>
}

// Just the head, in a ring of the traveler's color.
pub view Portrait(person: Person, mood: Mood = :calm) {
  <svg class="portrait" viewBox="3 -1 54 54" aria-hidden="true" style.border-color={person.color}>
    <ellipse cx="30" cy="58" rx="19" ry="14" fill={person.color}/>
    <Head person={person} mood={mood}/>
  </svg>
}

table mouth(mood: Mood) -> Str {
  :calm    => "M27 38 q3 2 6 0"
  :puzzled => "M28.4 38.5 a1.6 1.9 0 1 0 3.2 0 a1.6 1.9 0 1 0 -3.2 0"
  :happy   => "M25 36.5 q5 6.5 10 0"
  :glum    => "M26 40 q4 -4 8 0"
}

view Head(person: Person, mood: Mood) {
  <g fill={person.hair}>
    match person {
      :ada => <circle cx="30" cy="10" r="7"/>
      :chidi => <circle cx="30" cy="23" r="20"/>
      :fen => <path d="M12 41 V28 a18 18 0 0 1 36 0 V41 Z"/>
      :hana => <path d="M15 22 Q6 38 11 50 Q19 47 20 36 H40 Q41 47 49 50 Q54 38 45 22 Z"/>
      else => <path d="M14 33 Q11 22 19 19 H41 Q49 22 46 33 Z"/>
    }
    <circle cx="30" cy="30" r="15" fill={person.skin}/>
    <HairAndHat person={person}/>
  </g>
  <path class="eyes" d="M24.5 30.5 v1 M35.5 30.5 v1"/>
  <path class="mouth" d={mouth(mood)}/>
}

view HairAndHat(person: Person) {
  match person {
    :ada => {
      <path d="M14.5 30 a15.5 16.5 0 0 1 31 0 Q38 27 30 19 Q22 27 14.5 30"/>
      <path class="glasses" d="M29 31 a4.4 4.4 0 1 0 0 .1 H31 a4.4 4.4 0 1 1 0 .1"/>
    }
    :bo => {
      <path fill={person.color} d="M14.5 25 a15.5 14.5 0 0 1 31 0 Z"/>
      <path class="brim" stroke="#c96f12" d="M16 24.5 H52"/>
    }
    :chidi => <path d="M14 26 a16 13 0 0 1 32 0 Q30 16 14 26"/>
    :dev => {
      <path d="M15 31 Q15 49 30 49 Q45 49 45 31 Q42 37 37 36 Q37 43 30 43 Q23 43 23 36 Q18 37 15 31"/>
      <path fill="#2f9a57" d="M14 31 Q8 7 30 6 Q52 7 46 31 Q37 27 30 19 Q23 27 14 31"/>
    }
    :eli => {
      <circle cx="30" cy="7" r="4.5" fill="#fff6e0"/>
      <path fill={person.color} d="M15 24 a15 15 0 0 1 30 0 Z"/>
      <path class="brim" stroke="#17958f" d="M16 23 H44"/>
    }
    :fen => <path d="M14 26 a16 14 0 0 1 32 0 Z"/>
    :gus => <path d="M30 33.5 Q23 32 20 38 Q27 38 30 35.5 Q33 38 40 38 Q37 32 30 33.5"/>
    :hana => {
      <ellipse cx="30" cy="21" rx="25" ry="5" fill="#f0cf86"/>
      <path fill="#f7dfa5" d="M18 20 a12 13 0 0 1 24 0 Z"/>
      <path class="brim" stroke={person.color} d="M19.5 18.5 H40.5"/>
    }
  }
}
