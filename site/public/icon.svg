<svg xmlns="http://www.w3.org/2000/svg" viewBox="0 0 32 32">
  <rect x="1" y="1" width="14" height="14" rx="3" fill="#1b5e33"/>
  <rect x="17" y="1" width="14" height="14" rx="3" fill="#9dc672"/>
  <rect x="1" y="17" width="14" height="14" rx="3" fill="#d9b469"/>
  <rect x="17" y="17" width="14" height="14" rx="3" fill="#37823f"/>
</svg>
