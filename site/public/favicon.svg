<svg xmlns="http://www.w3.org/2000/svg" viewBox="0 0 32 32"><rect width="32" height="32" rx="7" fill="#24466b"/><path d="M11 9v14M21 9v14" stroke="#fff" stroke-width="5" stroke-linecap="round"/></svg>
