<svg xmlns="http://www.w3.org/2000/svg" viewBox="0 0 32 32"><rect width="32" height="32" rx="6" fill="#cbe6f4"/><circle cx="16" cy="16" r="11" fill="none" stroke="#b5177e" stroke-width="2.5" stroke-linecap="round" stroke-dasharray="0.1 4.84"/><path d="M16 10v12M10 16h12" stroke="#17466e" stroke-width="2.5"/></svg>
