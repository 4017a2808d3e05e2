// Heads. Each is drawn around the origin, about 34 units across, and facing right.
import ./cast { Person }
import ./colors { bark, ink, red, rose, snow }
import ./pen { Pen, oval }

pub type Mood = calm | glad | joyful | alarmed | sad | serene | tasting

pub fn head(pen: Pen, person: Person, mood: Mood) {
  hair_behind(pen, person)
  pen.shape(oval(0, 0, 16, 17), person.complexion)
  pen.faintly(0.7, () => pen.dot(-1, 6, 3.8, rose))
  if person.has_beard {
    pen.shape("M-13 4 Q-14 27 5 27 Q18 25 15 6 Q2 13 -13 4 Z", person.hair)
  }

  hair_in_front(pen, person)
  eyes(pen, mood)
  pen.at(0, if person.has_mustache { 2.5 } else { 0.0 }, () => mouth(pen, mood))
  if person.has_mustache {
    pen.shape("M0 10 Q3 4 9 6 Q15 5 16 10 Q8 11 0 10 Z", person.hair)
  }

  if person.has_glasses {
    pen.stroke("{oval(1, -2, 5, 5)} {oval(12, -2, 4.4, 5)} M-4 -3 l-8 -1", 1, ink)
  }

  reach = 15.0 * person.nose
  pen.shape("M8 0 q{reach} 1 {reach * 0.85} 5 q-1 3 {-reach * 0.85} 1", person.complexion)
  hat(pen, person)
}

fn hair_behind(pen: Pen, person: Person) {
  if person.hat is :veil { pen.shape("M4 -19 Q-34 -20 -36 50 L-8 44 Z", snow) }
  match person.hairdo {
    :braid => for knot in reverse 0..4 {
      pen.disc(-15.0 - 1.5 * F64(knot), 7.0 + 6.5 * F64(knot), 5.0 - 0.5 * F64(knot), person.hair)
    }
    :bob => pen.shape("M-21 13 Q-24 -22 0 -20 Q21 -19 19 10 Z", person.hair)
    :short | :bald => return
  }
}

fn hair_in_front(pen: Pen, person: Person) {
  path = match person.hairdo {
    :short => "M-16 5 Q-22 -18 -2 -20 Q10 -22 15 -12 Q8 -8 -6 -10 Q-10 -6 -10 2 Z"
    :braid | :bob => "M-16 7 Q-22 -19 0 -19 Q15 -19 16 -7 Q8 -8 4 -13 Q-2 -6 -10 -4 Q-10 4 -16 7 Z"
    :bald => "M-16 5 Q-19 -6 -13 -10 Q-8 -4 -10 3 Z"
  }

  pen.shape(path, person.hair)
}

fn eyes(pen: Pen, mood: Mood) {
  for x in [1.0, 11.0] {
    match mood {
      :calm | :glad => pen.fill(oval(x, -2, 1.5, 2.1), ink)
      :joyful | :tasting => pen.stroke("M{x - 2.6} -1 q2.6 -4 5.2 0", 1.3, ink)
      :serene => pen.stroke("M{x - 2.6} -2 q2.6 3 5.2 0", 1.3, ink)
      :alarmed => {
        pen.dot(x, -2.5, 4, ink)
        pen.dot(x, -2.5, 3.2, snow)
        pen.dot(x + 0.6, -2, 1.3, ink)
      }
      :sad => pen.fill(oval(x, -0.5, 1.5, 1.8), ink)
    }
  }

  if mood == :sad { pen.stroke("M-2 -3.5 l5 -2.2 M9 -5.7 l5 2.2", 1.1, ink) }
}

fn mouth(pen: Pen, mood: Mood) {
  match mood {
    :calm => pen.stroke("M3 11 h6", 1.3, ink)
    :glad | :serene => pen.stroke("M1 9.5 q4.5 4.5 9 0.5", 1.3, ink)
    :joyful => pen.shape("M0 8.5 q5 10 11 0.5 Z", snow)
    :alarmed => pen.fill(oval(6, 11.5, 2.6, 3.2), ink)
    :sad => pen.stroke("M2 12.5 q4 -3 8 0", 1.3, ink)
    :tasting => {
      pen.fill(oval(6, 11, 4.5, 3.2), bark)
      pen.shape("M5 11 q14 -2 15 2 q-2 5 -15 1 Z", red)
    }
  }
}

fn hat(pen: Pen, person: Person) {
  match person.hat {
    :bare => return
    :veil => for x in [-10.0, -3.0, 4.0] { pen.disc(x, -18, 3.2, rose) }
    :bobble(color) => {
      pen.disc(-7, -29, 5, snow)
      pen.shape("M-17 -9 Q-17 -27 -2 -26 Q14 -26 15 -12 Z", color)
      pen.tube("M-16 -8 Q0 -15 14 -12", 4, color)
    }
    :brimmed(color) => {
      pen.shape("M-14 -11 L-11 -28 Q0 -24 11 -28 L14 -12 Z", color)
      pen.tube("M-21 -10 Q0 -14 22 -12", 2, color)
    }
  }
}
