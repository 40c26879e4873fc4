// One guest, drawn around the origin.
import ./cast { Hat, Looks }
import ./grid { Guest }
import ./layout { Arms, Reach }

pub view Figure(guest: Guest, arms: Arms, is_startled: Bool = false) {
  looks = cast.looks_of(guest)

  <g class="figure" class.startled={is_startled} style.color={looks.cloth}>
    <ellipse class="shadow" cy="48" rx="25" ry="6"/>
    <g transform="scale(-1 1)"><Arm reach={arms.left} skin={looks.skin}/></g>
    <Arm reach={arms.right} skin={looks.skin}/>
    <g class="body">
      <Clothes has_gown={looks.has_gown}/>
      <Head looks={looks} is_startled={is_startled}/>
      <g class="hat"><Headwear hat={looks.hat} hair={looks.hair}/></g>
    </g>
  </g>
}

// A right arm. Every pose is one curve, so that the browser can ease from one to another.
view Arm(reach: Reach, skin: Literal) {
  (curve, x, y) = match reach {
    :rest => ("18 8 25 16", 25, 29)
    :sideways => ("24 10 38 26", 56, 14)
    :up => ("44 8 52 -52", 4, -65)
    :down => ("44 4 50 58", 4, 65)
  }

  <g class="arm" data-reach={reach.name}>
    <path class="outline" d="M6 10C{curve} {x} {y}"/>
    <path class="sleeve" d="M6 10C{curve} {x} {y}"/>
    <circle cx={x} cy={y} r="6.5" fill={skin}/>
  </g>
}

view Clothes(has_gown: Bool) {
  if has_gown {
    <path class="soot" d="M-12 42h9v7h-11zM12 42h-9v7h11z"/>
    <path class="cloth" d="M-11 1h22l-2 15q15 10 15 27q-24 7-48 0q0-17 15-27z"/>
    <path class="seam" d="M-9 16h18M-22 35q22 7 44 0"/>
    <path class="linen" d="M-10 1q2 10 10 5q8 5 10-5z"/>
  } else {
    <path class="soot" d="M-11 28h22v16l5 5h-14v-13h-4v13h-14l5-5z"/>
    <path class="cloth" d="M-13 2q13-5 26 0l3 33l-16-6l-16 6z"/>
    <path class="linen" d="M-7 1h14l-7 20z"/>
    <path class="soot" d="M-5 4l10 5v-5l-10 5z"/>
  }
}

view Head(looks: Looks, is_startled: Bool) {
  if is_startled {
    <path
      fill={looks.hair}
      d="M-16-8l-12-3l9-6l-10-9l12 0l-4-14l11 7l3-14l7 11l7-11l3 14l11-7l-4 14l12 0l-10 9l9 6l-12 3z"
    />
  } else if looks.has_gown {
    <path fill={looks.hair} d="M-19-3q-7-14 1-24q18-16 36 0q8 10 1 24z"/>
  }
  <circle cy="-15" r="17" fill={looks.skin}/>
  <path class="bare" fill={looks.hair} d="M-16-19q3-13 16-12q13-1 16 12q-10-2-16-8q-6 6-16 8z"/>
  if is_startled {
    <circle class="linen" cx="-6.5" cy="-17" r="5"/>
    <circle class="linen" cx="6.5" cy="-17" r="5"/>
    <ellipse class="soot" cy="-5" rx="2.5" ry="3.2"/>
  } else {
    <path class="blush" d="M-11-10h0M11-10h0"/>
    <path class="seam" d="M-4-7q4 4 8 0"/>
  }
  <path class="pupils" d="M-6.5-16v0.1M6.5-16v0.1"/>
  if looks.has_mustache {
    <path class="whiskers" fill={looks.hair} d="M0-12q-7-1-12 5q8 2 12-2q4 4 12 2q-5-6-12-5z"/>
  }
  if looks.has_spectacles {
    <path class="seam" d="M-1-16a5.5 5.5 0 1 0 0 0.1h2a5.5 5.5 0 1 0 0-0.1"/>
  }
}

view Headwear(hat: Hat, hair: Literal) {
  match hat {
    :top_hat => {
      <path class="felt" d="M-12-29l-2-21h28l-2 21h8v4h-40v-4z"/>
      <path class="cloth" d="M-12-29v-6h24v6z"/>
    }
    :bowler => <path class="tweed" d="M-14-29q0-16 14-16t14 16h6q0 4-5 4h-30q-5 0-5-4z"/>
    :fez => {
      <path class="cloth" d="M-12-27l3-17h18l3 17q-12-3-24 0z"/>
      <path class="tassel" d="M0-44q14-2 15 12"/>
    }
    :feathered => {
      <path class="linen" d="M5-34q0-16 20-17q-2 16-20 17z"/>
      <path class="cloth" d="M-26-26q6-6 14-7q2-8 12-8t12 8q8 1 14 7q-26-4-52 0z"/>
    }
    :bow => <path class="cloth" d="M0-34l-15-10q-4 8 0 16zM0-34l15-10q4 8 0 16z"/>
    :bun => {
      <circle cy="-39" r="8" fill={hair}/>
      <path class="cloth" d="M-9-34h18v4h-18z"/>
    }
  }
}
