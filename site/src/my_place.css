@media print {
  .my-place { display: none }
}
