<svg xmlns="http://www.w3.org/2000/svg" viewBox="0 0 32 32"><rect width="32" height="32" rx="7" fill="#2f6f75"/><rect x="5" y="5" width="10" height="10" rx="2" fill="#f3c969"/><rect x="17" y="5" width="10" height="10" rx="2" fill="#f6ead2"/><rect x="17" y="17" width="10" height="10" rx="2" fill="#f6ead2"/><rect x="5" y="17" width="10" height="10" rx="2" fill="#d4604c"/></svg>
