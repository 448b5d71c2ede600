<svg xmlns="http://www.w3.org/2000/svg" viewBox="-19 -19 38 38" stroke="#2f4d1c" stroke-width="1.6" stroke-linecap="round">
  <path fill="#a8d06c" d="M0-13C9-14 14-8 13 0C12 8 5 14 0 17C-5 14-12 8-13 0C-14-8-9-14 0-13Z"/>
  <path fill="none" d="M-13-3Q-4 0 0-8Q4 0 13-3M-11 5Q-4 7 0 0Q4 7 11 5M-6 12Q-2 12 0 8Q2 12 6 12M0-13Q0-16 3-17"/>
</svg>
