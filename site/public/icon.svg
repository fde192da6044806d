<svg xmlns="http://www.w3.org/2000/svg" viewBox="0 0 32 32">
  <rect width="32" height="32" rx="6" fill="#10131e"/>
  <path d="M4 0h12l-6 19zM4 32h12l-6-8z" fill="#e8f7ff"/>
  <path d="M16 0h12l-6 9zM16 32h12l-6-18z" fill="#6fd3f5"/>
</svg>
