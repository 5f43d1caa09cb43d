// The first screen's picture: a letter that's bound for the Inbox, and turns off on the way.
import icons { Icon }

pub view LostLetter() {
  <svg class="lost-letter" viewBox="0 0 470 220" aria-hidden="true">
    <path class="not-taken" d="M245 110 C300 110 295 36 350 36"/>
    <path class="not-taken" d="M245 110 H350"/>
    <path
      class="taken"
      d="M100 128 C150 150 190 120 176 82 C164 50 122 66 140 98 C154 122 210 110 245 110 C300 110 295 184 350 184"
    />
    <g transform="rotate(-8 60 120)">
      <rect class="envelope" x="8" y="86" width="104" height="68" rx="5"/>
      <rect class="stripes" x="13" y="91" width="94" height="58"/>
      <rect class="stripes red" x="13" y="91" width="94" height="58"/>
      <path class="flap" d="M20 99 L60 126 L100 99"/>
    </g>
    <circle class="fork" cx="245" cy="110" r="17"/>
    <text class="question" x="245" y="118">"?"</text>
    <Folder top={16} name="Inbox" is_found={false}/>
    <Folder top={90} name="Junk" is_found={false}/>
    <Folder top={164} name="Old stuff" is_found/>
  </svg>
}

view Folder(top: Int, name: Str, is_found: Bool) {
  <g class="folder" class.is-found={is_found} transform="translate(350 {top})">
    <rect width="116" height="40" rx="8"/>
    <Icon
      x="12"
      y="11"
      width="18"
      height="18"
      name={if is_found { icons.folder_check } else { icons.folder }}
    />
    <text x="38" y="25">{name}</text>
  </g>
}
