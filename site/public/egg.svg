<svg xmlns="http://www.w3.org/2000/svg" viewBox="0 0 32 32"><path d="M16 1C9 1 4 12 4 19a12 12 0 0 0 24 0C28 12 23 1 16 1z" fill="#f5c95c"/><path d="M11 12v13M16 8v19M21 12v13" stroke="#2a1a30" stroke-width="1.5"/><path d="M9 21h4M14 13h4M19 18h4" stroke="#2a1a30" stroke-width="3"/></svg>
