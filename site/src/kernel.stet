// A drawing of a cashew kernel, which takes the size and the color of the text around it.
pub view Kernel(...svg) {
  <svg class="kernel" viewBox="0 0 24 24" aria-hidden="true" ...>
    <path d="M12.5 2.5C6.5 2.5 2.5 7 2.5 12.2C2.5 17.8 7.2 21.5 13 21.5C17.5 21.5 21.5 19.8 21.5 16.8C21.5 14.6 19.8 13.5 17.8 13.9C14.5 14.6 11.7 14.2 11.7 12.1C11.7 9.6 16.8 9.7 16.8 5.9C16.8 3.7 14.9 2.5 12.5 2.5Z"/>
  </svg>
}
