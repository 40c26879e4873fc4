// The two signs that mean the same on the stage and in the notebook.

pub view SourceSign() {
  <g class="source-sign">
    <circle r="17" fill="#0f6f96" stroke="#c8f8ff" stroke-width="2.5"/>
    <path d="M3-13-8 2h6l-2 11L8-3H1z" fill="#fff3a8"/>
  </g>
}

pub view AbsentSign() {
  <g class="absent-sign">
    <circle r="16" fill="#b93226" stroke="#f4e9d0" stroke-width="2.5"/>
    <path d="M-9 0h18" stroke="#f4e9d0" stroke-width="6"/>
  </g>
}
