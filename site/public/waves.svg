<svg xmlns="http://www.w3.org/2000/svg" width="150" height="110">
  <path d="M12 22q5 6 10 0q5 6 10 0q5 6 10 0M90 78q5 6 10 0q5 6 10 0" fill="none" stroke="#5d9db5" stroke-opacity=".35" stroke-width="1.5" stroke-linecap="round"/>
</svg>
