<defs>
  <g id="pad">
    <path d="M-5.4-25.4L0-15L5.4-25.4A26 26 0 1 1-5.4-25.4Z" transform="scale(1.1)" fill="#c2e2ee"/>
    <path d="M-5.4-25.4L0-15L5.4-25.4A26 26 0 1 1-5.4-25.4Z" fill="#e6f4cf" stroke="#4f8f45" stroke-width="2" stroke-linejoin="round"/>
  </g>
  <g id="frog" stroke="#1f4d26" stroke-width="1.5" stroke-linecap="round" stroke-linejoin="round">
    <ellipse cx="-14" cy="11" rx="6" ry="10" transform="rotate(-25 -14 11)" fill="#2f7d39"/>
    <ellipse cx="14" cy="11" rx="6" ry="10" transform="rotate(25 14 11)" fill="#2f7d39"/>
    <path d="M-11 20l-10 0m10 0l-8 4m8-4l-3 6M11 20l10 0m-10 0l8 4m-8-4l3 6" stroke-width="2.5"/>
    <ellipse cy="7" rx="13.5" ry="14.5" fill="#4aa64c"/>
    <ellipse cy="10" rx="9" ry="10" fill="#fbfbe4" stroke="none"/>
    <ellipse cy="-10" rx="16.5" ry="10" fill="#4aa64c"/>
    <circle cx="-9" cy="-19" r="5.5" fill="#fff"/>
    <circle cx="9" cy="-19" r="5.5" fill="#fff"/>
    <circle cx="-8.5" cy="-19" r="1.8" fill="#1f4d26"/>
    <circle cx="8.5" cy="-19" r="1.8" fill="#1f4d26"/>
    <path d="M-9-9Q0-2 9-9" fill="none"/>
  </g>
  <marker id="hop" orient="auto" markerUnits="userSpaceOnUse" overflow="visible">
    <path d="M-2-6L9 0L-2 6Z" fill="#1f4e79"/>
  </marker>
  <marker id="leap" orient="auto" markerUnits="userSpaceOnUse" overflow="visible">
    <path d="M-2-6L9 0L-2 6Z" fill="#d4570f"/>
  </marker>
</defs>
