<svg xmlns="http://www.w3.org/2000/svg" viewBox="-16 -16 32 32"><circle r="16" fill="#16393c"/><path d="M3-13-8 2h6l-2 11L8-3H1z" fill="#f2c562"/></svg>
