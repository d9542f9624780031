<svg xmlns="http://www.w3.org/2000/svg" viewBox="0 0 32 32"><rect width="32" height="32" rx="3" fill="#24365e"/><path d="M9 2l7 7 7-7v7h7l-7 7 7 7h-7v7l-7-7-7 7v-7H2l7-7-7-7h7z" fill="#e5a02d"/><path d="M9 9h14v14H9z" fill="#b3302a"/></svg>
