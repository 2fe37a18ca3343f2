<svg xmlns="http://www.w3.org/2000/svg" viewBox="0 0 32 32"><rect width="32" height="32" rx="7" fill="#26295a"/><path d="M8 8h16" stroke="#ffd27a" stroke-width="2"/><path d="M4 15h8v13H4zM20 15h8v13h-8z" fill="#f8ecd4"/><path d="M2 16l6-8 6 8zM18 16l6-8 6 8z" fill="#d3733f"/></svg>
