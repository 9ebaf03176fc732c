<svg xmlns="http://www.w3.org/2000/svg" viewBox="0 0 32 32"><path d="M16 1l13 7.5v15L16 31 3 23.5v-15z" fill="#11325c"/><circle cx="16" cy="16" r="6" fill="none" stroke="#ffe14d" stroke-width="3"/></svg>
