<svg xmlns="http://www.w3.org/2000/svg" viewBox="0 0 32 32"><rect x="2" y="6" width="28" height="20" rx="3" fill="#fff" stroke="#1f4fa3" stroke-width="3"/><path d="m4 9 12 9 12-9" fill="none" stroke="#c73a30" stroke-width="3" stroke-linejoin="round"/></svg>
