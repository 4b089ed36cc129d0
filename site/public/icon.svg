<svg xmlns="http://www.w3.org/2000/svg" viewBox="0 0 32 32"><rect width="32" height="32" rx="7" fill="#f7c531"/><path d="M16 4c1.5 0 2 2 2 4v5l10 6v2.5l-10-3V24l3 2.5V28l-5-1-5 1v-1.5l3-2.5v-5.5l-10 3V19l10-6V8c0-2 .5-4 2-4z" fill="#14181f"/></svg>
