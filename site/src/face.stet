// Draws one person, with the middle of their head at the origin. face.css does the ducking.
import ./crowd { Haircut, Looks }

pub type Mood = content | uneasy | hiding

pub fn mood_in(huddle_size: Int, goal: Int) -> Mood {
  if huddle_size == 1 { :hiding } else if huddle_size < goal { :uneasy } else { :content }
}

table front_hair(haircut: Haircut) -> Str {
  :crop   => "M-16-2C-19-23 19-23 16-2C14-8 11-11 0-11S-14-8-16-2Z"
  :fringe => "M-16 1C-22-24 21-25 16 0C14-6 11-9 8-12C2-8-8-7-13-8Z"
  :curls  => "M-15-2a6 6 0 0 1-1-11a6 6 0 0 1 9-6a8 7 0 0 1 14 0a6 6 0 0 1 9 6a6 6 0 0 1-1 11q-1-6-5-8q-5 2-10-1q-5 3-10 1q-4 2-5 8Z"
  :bun    => "M-16 0C-20-23 20-23 16 0C13-7 5-8 0-13C-5-8-13-7-16 0Z"
  :bob    => "M-16 3C-22-24 22-24 16 3L13-9H-13Z"
  :tuft   => "M-15-6C-16-14-11-17-7-17L-8-22L-1-18L3-24L6-18L12-20L11-15Q16-12 15-6Q0-17-15-6Z"
}

table back_hair(haircut: Haircut) -> Str? {
  :bun => "M-7-19a7 6.5 0 1 1 14 0a7 6.5 0 1 1-14 0Z"
  :bob => "M-19 10C-24-26 24-26 19 10Q19 14 14 14H-14Q-19 14-19 10Z"
  else => none
}

table mouth(mood: Mood) -> Str {
  :content => "M-5 6Q0 11 5 6"
  else     => "M-4 9Q0 6 4 9"
}

pub view Face(looks: Looks, mood: Mood) {
  <g class="face is-{mood.name} sweater-{looks.sweater.name} skin-{looks.skin} hair-{looks.hair_color}">
    <g class="head">
      if back_hair(looks.haircut) is some(outline) { <path class="hair" d={outline}/> }
      <circle class="skin" r="16"/>
      <path class="cheeks" d="M-10.5 5h1M9.5 5h1"/>
      <path class="hair" d={front_hair(looks.haircut)}/>
      <path class="whites" d="M-6-1.5v.5M6-1.5v.5"/>
      <path class="pupils" d="M-6-1.5v.6M6-1.5v.6"/>
      <path class="brows" d="M-9-5.5l5-2M9-5.5l-5-2"/>
      <path class="mouth" d={mouth(mood)}/>
      if looks.has_glasses {
        <path class="glasses" d="M-1-1a5 5 0 1 0 0 .1H1a5 5 0 1 0 0-.1"/>
      }
    </g>
    <path class="shoulders" d="M-21 30Q-21 17-7 17H7Q21 17 21 30Q21 32 19 32H-19Q-21 32-21 30Z"/>
    <path class="zigzag" d="M-16 28l4-2.5 4 2.5 4-2.5 4 2.5 4-2.5 4 2.5 4-2.5 4 2.5"/>
    <g class="collar">
      <rect x="-10" y="13" width="20" height="9" rx="2.5"/>
      <path d="M-6 15v5M-3 15v5M0 15v5M3 15v5M6 15v5"/>
    </g>
  </g>
}
