<svg xmlns="http://www.w3.org/2000/svg" viewBox="0 0 48 48"><path d="M18 8q6 6 12 0l8 3 7 23-6 2-4-13v19H13V23L9 36l-6-2 7-23z" fill="#b8432f"/></svg>
