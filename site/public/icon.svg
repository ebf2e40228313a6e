<svg xmlns="http://www.w3.org/2000/svg" viewBox="0 0 32 32"><rect width="32" height="32" rx="6" fill="#f9e2b4"/><path fill="#e8476a" d="M16 27C1 17 4 6 11 7c2 0 4 2 5 4c1-2 3-4 5-4c7-1 10 10-5 20Z"/></svg>
