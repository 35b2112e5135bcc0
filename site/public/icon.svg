<svg xmlns="http://www.w3.org/2000/svg" viewBox="78 32 112 112">
  <path fill="#884ea4" stroke="#ff66ad" stroke-width="5" d="M86 62Q94 63 104 58Q120 50 134 60C152 73 170 92 179 109Q183 122 168 120C154 117 142 108 124 107C112 111 100 107 97 99L88 94Z"/>
</svg>
