<svg xmlns="http://www.w3.org/2000/svg" viewBox="0 0 32 32">
  <rect width="32" height="32" rx="7" fill="#ffc933"/>
  <path d="M16 4q2 1 2 5v4l10 6v3l-10-3v5l3 2v2l-5-1-5 1v-2l3-2v-5L4 22v-3l10-6V9q0-4 2-5" fill="#121a2f" transform="rotate(45 16 16)"/>
</svg>
