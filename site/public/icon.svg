<svg xmlns="http://www.w3.org/2000/svg" viewBox="0 0 32 32">
  <rect x="5" y="6" width="22" height="25" rx="6" fill="#3f6b3a"/>
  <rect x="8" y="1" width="16" height="6" rx="1.5" fill="#d9b86a"/>
  <path d="M15 27v-6q-6 0-6-7q6 0 7 4q1-6 8-6q0 8-7 8v7z" fill="#f4f8e8"/>
</svg>
