<svg xmlns="http://www.w3.org/2000/svg" width="360" height="216" viewBox="0 0 360 216">
  <g fill="#c89868" stroke="#c89868" stroke-width="16" stroke-linejoin="round">
    <path opacity=".075" d="M12 13 104 11 107 59 11 61Z"/>
    <path opacity=".045" d="M129 12 211 14 208 61 131 59Z"/>
    <path opacity=".09" d="M234 13 348 11 347 58 231 61Z"/>
    <path opacity=".05" d="M-44 84 46 85 43 131-46 133ZM316 84 406 85 403 131 314 133Z"/>
    <path opacity=".095" d="M69 84 172 83 175 133 67 131Z"/>
    <path opacity=".06" d="M196 85 292 83 290 132 198 131Z"/>
    <path opacity=".085" d="M22 157 92 155 95 204 20 203Z"/>
    <path opacity=".04" d="M116 155 240 157 237 203 118 205Z"/>
    <path opacity=".07" d="M263 155 358 156 356 204 261 203ZM-97 155-2 156-4 204-99 203Z"/>
  </g>
</svg>
